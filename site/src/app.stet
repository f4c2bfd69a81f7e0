import widgets/tooltips { Tooltips }
import ./views/map { WorldMap }

view Page() {
  <div class="console dark">
    <main>
      <div class="stage"><WorldMap/></div>
    </main>
    <Tooltips/>
  </div>
}
