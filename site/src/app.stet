import ./views/deck { Deck }

view Page() {
  <div class="app dark">
    <main class="deck"><Deck/></main>
  </div>
}
