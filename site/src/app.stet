import ./map { FjordMap }

view Page() {
  <div class="game dark">
    <header><h1>"Tugboats " <i>"and"</i> " Icebergs"</h1></header>
    <main><FjordMap/></main>
  </div>
}
