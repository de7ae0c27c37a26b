// What there's room to show. A small window has room for just one of a star's card, a sketch's card
// and the notebook, and they come first in that order.
import ../rules/islands { Island }
import ./book
import ./eyes
import ./orders
import ./pencil

// These must match style.css's upright phone, and its phone on its side.
const small_window =
  "(max-width: 760px) and (orientation: portrait), (max-height: 500px) and (orientation: landscape)"

var is_small = Window.matches_media(small_window)

// Whether the notebook has yet to be scrolled to the top of a landfall's page.
var is_page_fresh = false

pub live has_card =
  eyes.chosen is not none or (pencil.draft is not none and not (@is_small and pencil.is_set_aside))

pub live shows_notebook = book.is_open and not (@is_small and @has_card)
pub live shows_sketch = not @is_small or (eyes.chosen is none and @has_card)

task follow_window {
  loop {
    await Window.wait_for(["resize"])
    @is_small = Window.matches_media(small_window)
  }
}

// A notebook that's hidden can't be scrolled, and comes back where it was.
task scroll_to_page {
  run while @is_page_fresh and @shows_notebook

  Window.scroll("notebook", 0, 0)
  Window.scroll_into_view("island-name")
  @is_page_fresh = false
}

pub fn turn_to(island: Island) {
  book.open_page(island)
  @is_page_fresh = true
}

pub fn show_notebook() {
  book.set_open(true)
  if @is_small {
    orders.choose(none)
    pencil.set_aside(true)
  }
}

pub fn toggle_notebook() {
  if not @shows_notebook { return show_notebook() }
  book.set_open(false)
  pencil.set_aside(false)
}
