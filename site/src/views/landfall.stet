import widgets/dialog
import ../rules/islands { Island }
import ../state/landfalls
import ./island_page { Skyline }

// Home is never a new island, so a landfall there is told only at the end of the whole voyage.
pub view Landfall(island: Island) {
  <dialog.Dialog class="landfall" aria-label="Landfall" on.close={landfalls.end_announcement()}>
    <Skyline island={island}/>
    if island == islands.home {
      <h2>"Home, under your own stars"</h2>
      <p>
        "You have found all {Island.all.size} islands, and still there is no chart. Whoever sails next will learn the sky by your names."
      </p>
      <button class="primary" on.click={landfalls.end_announcement()}>"Sail on"</button>
    } else {
      <h2>"You have found {island.title}"</h2>
      <p>{islands.tale(island)}</p>
      <button class="primary" on.click={landfalls.read_directions()}>"Read its directions"</button>
    }
  </dialog.Dialog>
}
