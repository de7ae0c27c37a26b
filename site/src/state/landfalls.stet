// A landfall earns its page at once. It's then waiting until she can be interrupted, when the
// notebook turns to that page. If it's news, it's then announced until she closes the dialog.
import ../rules/islands { Island }
import ./book
import ./room

data Landfall { island: Island, is_news: Bool }

var waiting: Landfall? = none
pub var announced: Island? = none

pub live is_waiting = @waiting is not none

pub fn arrive(came_from: Island, island: Island) {
  is_new = book.add_landfall(came_from, island)
  is_last = island == islands.home and book.notebook.has_every_island()
  @waiting = Landfall { island, is_news: is_new or is_last }
}

pub fn show_waiting() {
  landfall = @waiting.take() else return

  // She may have started over meanwhile.
  if not book.notebook.found.has(landfall.island) { return }
  room.turn_to(landfall.island)
  if landfall.is_news { @announced = landfall.island }
}

pub fn end_announcement() { @announced = none }

pub fn read_directions() {
  end_announcement()
  room.show_notebook()
}
