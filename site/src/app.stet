import ./sound/speaker { Speaker, WebAudio }
import ./views/report { Report }
import ./views/score { Score }
import ./views/settings { Settings }
import ./views/transport { Transport }
import ./views/warehouse { Warehouse }

with Speaker = WebAudio {}

view Page() {
  <div class="app dark">
    <header><h1>"Chimes " <i>"from the"</i> " Warehouse"</h1></header>
    <main>
      <section class="stage" aria-label="Warehouse"><Warehouse/></section>
      <aside>
        <section class="panel" aria-label="Controls"><Transport/><Settings/></section>
        <section class="panel report" aria-label="Deliveries" tabindex="-1"><Report/></section>
      </aside>
      <section class="panel tune" aria-label="Tune"><Score/></section>
    </main>
  </div>
}
