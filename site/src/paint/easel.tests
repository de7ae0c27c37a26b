// Steps that the tests of the painting share.
import test_tabs { BrowserTab, css }
import ../navigator { Fix, Pixel, on_canvas }
import ../rules/notebook { Notebook }
import ../rules/stars { StarId }
import ../rules/voyage { Voyage }
import ../sailor { at_sea, embark, move_boat }

pub fn voyage_at(fix: Fix) -> Voyage { at_sea(fix.latitude, fix.longitude, fix.hours, fix.heading) }

// Stops the voyage at exactly this place and time. The page goes on painting behind its help.
pub fn hold_still(tab: BrowserTab, fix: Fix) {
  tab.set_reduced_motion(true)
  if not tab.is_visible("Back to the boat") { tab.click("Help") }
  move_boat(tab, voyage_at(fix))
}

pub fn still_view(fix: Fix, book: Notebook? = none) -> BrowserTab {
  tab = embark(book: book, voyage: voyage_at(fix))
  hold_still(tab, fix)
  tab
}

pub fn light(tab: BrowserTab, at: Pixel) -> Int {
  color = tab.color_at(css("canvas"), at.x, at.y)
  color.r + color.g + color.b
}

// The light of the sky near a pixel, without any star that happens to be there.
pub fn background(tab: BrowserTab, at: Pixel) -> Int {
  [-4.0, 0.0, 4.0].map(right => light(tab, at.moved(right, 0.0))).min()
    else panic("there are three")
}

pub fn star_pixel(fix: Fix, id: StarId) -> Pixel {
  fix.pixel(fix.sight(stars.star(id).declination, stars.star(id).ascension))
}

// Her eyes put a rising straight ahead, on the horizon. This is in the canvas's own pixels.
pub fn rising_place(tab: BrowserTab) -> Pixel {
  canvas = tab.bounding_box(css("canvas"))
  on_canvas(0.0, 0.0, width: canvas.width, height: canvas.height)
}
