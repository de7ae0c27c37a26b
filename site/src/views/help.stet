import widgets/dialog
import widgets/shortcuts
import ../rules/advice
import ../state/boat
import ../state/book
import ../state/eyes
import ../state/keys
import ../state/orders
import ../state/pencil

pub view Coach() {
  live next = advice.next(boat.voyage, book.notebook, eyes.chosen)

  <div aria-live="polite">
    if @next is some(step) and pencil.draft is none { <p class="coach">{step.sentence}</p> }
  </div>
}

pub view Help() {
  <dialog.Dialog class="help" aria-label="How to find land" on.close={orders.show_help(false)}>
    <h2 tabindex="-1" autofocus>"How to find land"</h2>
    <p>
      <b>"A rising star is a compass. "</b>
      "From one island, a star always comes up at the same place. Set your bow by it before you leave, and the boat holds that heading."
    </p>
    <p>
      <b>"An overhead star is a latitude. "</b>
      "The sky tilts as you sail north or south, and so does the Arch, the planet's ring. If an island's star peaks north of you, the island is farther north too."
    </p>
    <p>
      <b>"Currents will carry you wide. "</b>
      "Watch for a cloud with a green underside, and then for terns flying home. Sail up to an island to anchor there."
    </p>
    <p class="aside">
      "Drag to look, and scroll or pinch to zoom. With the focus on the sky, use the arrow keys, + and -, and press Enter for the star in the ring."
    </p>
    <KeySheet/>
    <footer class="row">
      <button class="ghost" on.click={orders.start_over()}>"Start over"</button>
      <button class="primary end" on.click={orders.show_help(false)}>"Back to the boat"</button>
    </footer>
  </dialog.Dialog>
}

// In a view of its own, this stays out of the proof about starting over.
view KeySheet() {
  <shortcuts.Sheet commands={keys.commands}/>
}
