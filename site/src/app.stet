// Islands Under Strange Stars. README.md says how the code is laid out.
import icons { Icon }
import widgets/dialog
import widgets/toasts
import widgets/tooltips
import ./rules/constellations { Constellations }
import ./rules/sky { Sky }
import ./rules/voyage { Voyage }
import ./state/boat
import ./state/book
import ./state/eyes
import ./state/help_sheet
import ./state/keys
import ./state/landfalls
import ./state/losses
import ./state/pencil
import ./state/questions
import ./state/room
import ./state/saving
import ./views/deck { Deck }
import ./views/helm { Helm, Lookout, Situation }
import ./views/help { Coach, Help }
import ./views/landfall { Landfall }
import ./views/notebook_panel { NotebookPanel }
import ./views/sketch_card { BackToSketch, SketchCard }
import ./views/star_card { StarCard }

// Nothing on the page makes up a sky of its own. Each comes from a voyage's place and time.
claim never uses Sky.new except [Voyage.sky, Voyage.hours_until]

// Every question is one that the voyage waits for.
claim never uses dialog.confirm except [questions.ask]

// What can't be undone is done only after she has said yes.
claim before book.start_over() { dialog.confirm returned true }
claim before boat.start_over() { dialog.confirm returned true }
claim before pencil.discard() { dialog.confirm returned true }
claim before Voyage.turn_back(_) { dialog.confirm returned true }
claim before Constellations.forget(_, _) { dialog.confirm returned true }

// A note is made only as the voyage's own watch ends.
claim before book.add_note(_) { Voyage.advance returned some(:seen(_)) }

// Only these change what's saved. book.tests checks what each leaves alone in the notebook.
claim never uses Storage.set except [
  book.save_page, book.add_note, book.name_star, book.add_constellation, book.rename, book.forget,
  book.start_over, boat.save, boat.start_over, losses.set_mark, saving.clear_damage, saving.settle,
  pencil.begin, pencil.tap, pencil.undo, pencil.cancel, pencil.discard, pencil.keep,
]

view Page() {
  <div class="app dark" class.has-card={room.has_card} on.keydown={keys.press(event)}>
    <main class="deck">
      <Deck/>
      <div class="overlay">
        <div class="words">
          <Situation/>
          <Lookout/>
          <Coach/>
          <BackToSketch/>
        </div>
        <div class="sky-cards">
          if pencil.draft is not none { <SketchCard/> }
          if eyes.chosen is some(id) { <StarCard key={id} id={id}/> }
        </div>
        <Helm/>
        <Tools/>
      </div>
    </main>
    if book.is_open { <NotebookPanel/> }
    if landfalls.announced is some(island) { <Landfall island={island}/> }
    if help_sheet.is_open { <Help/> }
    <tooltips.Tooltips/>
    <toasts.ToastList/>
    <dialog.ConfirmDialog/>
  </div>
}

view Tools() {
  <div class="tools">
    <button class="icon" aria-label="Help" data-tip="Help" on.click={help_sheet.set_open(true)}>
      "?"
    </button>
    <button
      class="icon"
      aria-label="Show the notebook"
      data-tip="Notebook"
      aria-pressed={room.shows_notebook}
      on.click={room.toggle_notebook()}
    >
      <Icon name={icons.book_open}/>
    </button>
  </div>
}
