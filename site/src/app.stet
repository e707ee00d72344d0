import ./views/warehouse { Warehouse }

view Page() {
  <div class="app dark">
    <header><h1>"Chimes " <i>"from the"</i> " Warehouse"</h1></header>
    <main><Warehouse/></main>
  </div>
}
