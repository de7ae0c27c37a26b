import widgets/dialog
import widgets/shortcuts
import ../rules/advice
import ../state/boat
import ../state/book
import ../state/eyes
import ../state/help_sheet
import ../state/keys
import ../state/orders
import ../state/pencil
import ../state/wayfinding

pub view Coach() {
  live next = advice.next(boat.voyage, book.notebook, book.known_stars, eyes.chosen)

  <div aria-live="polite">
    if @next is some(step) and (pencil.draft is none or wayfinding.is_adrift) {
      <p class="coach">{step.sentence}</p>
    }
  </div>
}

pub view Help() {
  <dialog.Dialog class="help" aria-label="How to find land" on.close={help_sheet.set_open(false)}>
    <h2 tabindex="-1" autofocus>"How to find land"</h2>
    <p>
      <b>"A rising star is a compass. "</b>
      "From one island, a star always comes up at the same place. Your directions give a path of stars that rise in turn within 6° of your heading, or of dead astern. Watch each of them rise, and then leave as the first one rises again."
    </p>
    <p>
      <b>"One tap watches a whole path. "</b>
      "In your directions, “Watch this path rise” lowers the sail, notes each of its stars that you haven't seen rise, and ends as the first one comes up. Steering and hoisting the sail are left to you. “Stop waiting” ends it early, and keeps the notes so far."
    </p>
    <p>
      <b>"Steer by a low star. "</b>
      "A star is low if you've seen it rise, and it's now visible, climbing and no more than 25° high, or 45° in one of your constellations. Your course is where you last put the bow. Under sail, the bow keeps to it while a low star rises within 10° of it or of its opposite, or a sign of land lies within 90° of it. A green diamond marks the star that you're steering by."
    </p>
    <p>
      <b>"The swell pushes you to starboard. "</b>
      "With nothing to steer by, the bow swings 8° for each hour sailed, hurried or not, up to 40°, and the boat goes where it points. It comes straight back once there's something to steer by, and stays put with the sail down."
    </p>
    <p>
      <b>"You can lose your bearings. "</b>
      "With no land in sight and no star low, you can't tell the bow's bearing, what rises ahead or astern or the points of the compass, or steer for a star's rising. You can still turn, steer by eye or turn back. Watch any star rise, and you have them again."
    </p>
    <p>
      <b>"An overhead star is a latitude. "</b>
      "The sky tilts as you sail north or south, and so does the Arch, the planet's ring. If an island's star peaks north of you, the island is farther north too."
    </p>
    <p>
      <b>"Currents will carry you wide. "</b>
      "Watch for a cloud with a green underside, and then for terns flying home. Sail up to an island to anchor there."
    </p>
    <p class="aside">
      "Drag to look, and scroll or pinch to zoom. With the focus on the sky, use the arrow keys, + and -, and press Enter for the star in the ring."
    </p>
    <KeySheet/>
    <footer class="row">
      <button class="ghost" on.click={orders.start_over()}>"Start over"</button>
      <button class="primary end" on.click={help_sheet.set_open(false)}>"Back to the boat"</button>
    </footer>
  </dialog.Dialog>
}

// In a view of its own, this stays out of the proof about starting over.
view KeySheet() {
  <shortcuts.Sheet commands={keys.commands}/>
}
