import ./board { Board }

view Page() {
  <div class="game dark">
    <header><h1>"Cracking Words in the Ice"</h1></header>
    <main><Board/></main>
  </div>
}
