import widgets/dialog
import widgets/toasts
import ./state/eyes
import ./state/orders
import ./state/pencil
import ./views/deck { Deck }
import ./views/helm { Helm, Lookout, Situation }
import ./views/landfall { Landfall }
import ./views/notebook_panel { NotebookPanel }
import ./views/sketch_card { SketchCard }
import ./views/star_card { StarCard }

view Page() {
  <div class="app dark">
    <main class="deck">
      <Deck/>
      <div class="overlay">
        <Situation/>
        <Lookout/>
        <div class="sky-cards">
          if pencil.draft is not none { <SketchCard/> }
          if eyes.chosen is some(id) { <StarCard key={id} id={id}/> }
        </div>
        <Helm/>
      </div>
    </main>
    <NotebookPanel/>
    if orders.landfall is some(island) { <Landfall island={island}/> }
    <toasts.ToastList/>
    <dialog.ConfirmDialog/>
  </div>
}
