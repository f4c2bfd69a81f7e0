import widgets/shortcuts
import widgets/tooltips { Tooltips }
import ./console
import ./keys
import ./views/advice_panel { AdvicePanel }
import ./views/booking { BookingPanel, RefusalNotice, TimePicker }
import ./views/help { Help }
import ./views/log { Log }
import ./views/map { WorldMap }
import ./views/preview_panel { PreviewPanel }
import ./views/shifts { Report, ShiftPicker }
import ./views/site_panel { SitePanel }
import ./views/tables { Tables }
import ./views/toolbar { Toolbar }
import ./views/vitals { Vitals }

view Page() {
  var listener = shortcuts.Listener()

  <div
    class="console"
    on.keydown={
      // The listener would take Escape from the search box, and discard the draft.
      if event.in_text_field { return }
      if @listener.press(event, keys.commands) is some(chosen) { keys.perform(chosen) }
    }
  >
    <Toolbar/>
    <main>
      <div class="stage"><WorldMap/><SitePanel/><Tables/></div>
      <aside>
        if console.booking is some(waiting) { <BookingPanel booking={waiting}/> }
        if console.refused is some(refused) { <RefusalNotice refused={refused}/> }
        <Vitals/>
        if console.shift.is_over() {
          <Report/>
        } else if console.forecast is some(forecast) {
          <PreviewPanel forecast={forecast}/>
        } else {
          <AdvicePanel/>
        }
        <Log/>
      </aside>
    </main>
    if console.overlay == :shifts { <ShiftPicker/> }
    if console.overlay == :help { <Help/> }
    if console.overlay == :booking { <TimePicker/> }
    <Tooltips/>
  </div>
}
