import widgets/dialog
import ./state/eyes
import ./views/deck { Deck }
import ./views/helm { Helm, Lookout, Situation }
import ./views/star_card { StarCard }

view Page() {
  <div class="app dark">
    <main class="deck">
      <Deck/>
      <div class="overlay">
        <Situation/>
        <Lookout/>
        if eyes.chosen is some(id) { <StarCard key={id} id={id}/> }
        <Helm/>
      </div>
    </main>
    <dialog.ConfirmDialog/>
  </div>
}
