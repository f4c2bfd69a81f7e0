import widgets/tooltips { Tooltips }
import ./views/map { WorldMap }
import ./views/toolbar { Toolbar }
import ./views/vitals { Vitals }

view Page() {
  <div class="console dark">
    <Toolbar/>
    <main>
      <div class="stage"><WorldMap/></div>
      <aside><Vitals/></aside>
    </main>
    <Tooltips/>
  </div>
}
