import widgets/dialog
import ./views/deck { Deck }
import ./views/helm { Helm, Lookout, Situation }

view Page() {
  <div class="app dark">
    <main class="deck">
      <Deck/>
      <div class="overlay">
        <Situation/>
        <Lookout/>
        <Helm/>
      </div>
    </main>
    <dialog.ConfirmDialog/>
  </div>
}
