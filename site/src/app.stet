import widgets/tooltips { Tooltips }
import ./console
import ./views/advice_panel { AdvicePanel }
import ./views/log { Log }
import ./views/map { WorldMap }
import ./views/preview_panel { PreviewPanel }
import ./views/shifts { Report, ShiftPicker }
import ./views/site_panel { SitePanel }
import ./views/tables { Tables }
import ./views/toolbar { Toolbar }
import ./views/vitals { Vitals }

view Page() {
  <div class="console dark">
    <Toolbar/>
    <main>
      <div class="stage"><WorldMap/><SitePanel/><Tables/></div>
      <aside>
        <Vitals/>
        if console.shift.is_over() {
          <Report/>
        } else if console.forecast is some(forecast) {
          <PreviewPanel forecast={forecast}/>
        } else {
          <AdvicePanel/>
        }
        <Log/>
      </aside>
    </main>
    if console.overlay == :shifts { <ShiftPicker/> }
    <Tooltips/>
  </div>
}
