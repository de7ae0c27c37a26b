// Paints what the sailor knows on top of what she sees.
import browser
import ../rules/camera { Point }
import ../rules/constellations { Constellation, Line }
import ../rules/globe { Latitude }
import ../rules/notebook { Notebook }
import ../rules/sketch { Figure }
import ../rules/sky { Direction, among_stars, toward }
import ../rules/stars { StarId }
import ../rules/words
import ./brush { Brush }
import ./heavens
import ./ice
import ./labels

const typeface = `"Iowan Old Style", "Palatino Linotype", Palatino, Georgia, serif`
const gold = "rgb(240 205 132 / 0.9)"
const sea_green = "rgb(120 255 220)"
const deep_water = "rgb(7 24 44)"
const mist = "rgb(190 210 240 / 0.55)"

fn direction_of(brush: Brush, id: StarId) -> Direction { brush.sky.direction_of(stars.star(id)) }

fn set_font(brush: Brush, size: Int) { brush.pen.font = "italic {size}px {typeface}" }

fn label(brush: Brush, text: Str, at: Point, lower: F64, color: Str, size: Int = 14) {
  set_font(brush, size)
  brush.pen.text_align = :center
  brush.pen.fill_style = color
  brush.pen.fill_text(text, at.x, at.y + lower)
}

// Large white letters with a thin dark edge can be read on ice, on water and across both.
fn outlined_label(brush: Brush, text: Str, at: Point, lower: F64) {
  size = 19
  set_font(brush, size)
  brush.pen.text_align = :center
  brush.pen.stroke_style = deep_water
  brush.pen.line_width = 2.5
  brush.pen.stroke_text(text, at.x, at.y + lower)
  label(brush, text, at, lower, "white", size: size)
}

fn ring(brush: Brush, direction: Direction, radius: F64, color: Str) {
  at = brush.camera.project(direction) else return
  brush.circle(at, radius)
  brush.pen.stroke_style = color
  brush.pen.line_width = 1.2
  brush.pen.stroke()
}

// A star that crosses this ring passes straight overhead.
pub fn paint_zenith(brush: Brush) {
  zenith = toward(0.0, 90.0)
  at = brush.camera.project(zenith) else return
  rim = List.filled_by(25, i => toward(15.0 * F64(i), 90.0 - sky.overhead_tolerance))
  brush.line(rim, mist, 1.0)
  label(brush, "overhead", at, 16.0 + 0.022 * brush.camera.scale, mist)
}

// Rings the chosen star, and dots its path across the sky.
pub fn paint_chosen(brush: Brush, id: StarId) {
  star = stars.star(id)
  for step in 2..=178 {
    along = brush.sky.seen(among_stars(star.declination, star.ascension + 2.0 * F64(step)))
    if brush.camera.on_screen(along) is some(at) { brush.disc(at, 0.9, gold) }
  }

  ring(brush, direction_of(brush, id), 13.0, gold)
}

// A diamond around the star that she's steering by. It's wide enough to hold the chosen star's
// ring, and its dark edge shows against a bright sky.
pub fn paint_steering_mark(brush: Brush, id: StarId) {
  at = brush.camera.project(direction_of(brush, id)) else return
  reach = 22.0
  brush.pen.begin_path()
  for (right, down) in [(0.0, -reach), (reach, 0.0), (0.0, reach), (-reach, 0.0)] {
    brush.pen.line_to(at.x + right, at.y + down)
  }

  brush.pen.close_path()
  for (color, width) in [(deep_water, 3.5), (sea_green, 2.0)] {
    brush.pen.stroke_style = color
    brush.pen.line_width = width
    brush.pen.stroke()
  }
}

// Marks where each star that she has seen rise comes up at this latitude.
pub fn paint_compass(brush: Brush, book: Notebook, latitude: Latitude) {
  // Pale words and marks would be lost on the ice, so there they have a dark outline.
  is_outlined = ice.is_in_sight(latitude)
  for quarter in [0.0, 90.0, 180.0, 270.0] {
    if brush.camera.on_screen(toward(quarter, 0.0)) is some(at) {
      word = words.compass(quarter)
      if is_outlined {
        outlined_label(brush, word, at, 24.0)
      } else {
        label(brush, word, at, 24.0, mist)
      }
    }
  }

  for id in book.known_star_ids() {
    bearing = sky.rising_bearing(stars.star(id), latitude) else continue
    pointer = [toward(bearing, -0.3), toward(bearing - 0.6, -1.5), toward(bearing + 0.6, -1.5)]
    if is_outlined { brush.line(pointer + [pointer[0]], deep_water, 2.5) }
    brush.shape(pointer, heavens.color_of(stars.star(id).tint).css())
  }
}

pub fn paint_names(brush: Brush, book: Notebook) {
  // Each of the notebook's constellations is painted as it now stands, and no other is.
  claim every each in book.constellations.all { paint_constellation(_, each) called }
  claim before paint_constellation(_, painted) { book.constellations.all.has(painted) }

  for constellation in book.constellations.all { paint_constellation(brush, constellation) }
  for id, name in book.given_names {
    if risen_at(brush, id) is some(at) {
      label(brush, name, at, 28.0, heavens.color_of(stars.star(id).tint).css())
    }
  }
}

fn paint_constellation(brush: Brush, constellation: Constellation) {
  claim before label(_, text, _, _, _, _) { text == constellation.name }
  claim after labels.place(_, _, _) returned some(_) { label called }

  for line in constellation.lines { join(brush, line, "rgb(160 205 255 / 0.6)") }
  set_font(brush, labels.size)
  width = brush.pen.measure_text(constellation.name).width
  members = constellation.members().map(id => direction_of(brush, id))
  at = labels.place(brush.camera, members, width) else return
  label(brush, constellation.name, at, 0.0, "rgb(185 218 255 / 0.9)", size: labels.size)
}

fn risen_at(brush: Brush, id: StarId) -> Point? {
  direction = direction_of(brush, id)
  if direction.z < 0.0 { none } else { brush.camera.project(direction) }
}

pub fn paint_sketch(brush: Brush, figure: Figure) {
  for line in figure.lines { join(brush, line, gold) }
  if figure.tip is some(id) { ring(brush, direction_of(brush, id), 11.0, gold) }
}

// The line follows the curve of the sky, and stops just short of each star.
fn join(brush: Brush, line: Line, color: Str) {
  (from, to) = (direction_of(brush, line.from), direction_of(brush, line.to))
  gap = min(0.014 / (to - from).length(), 0.3)
  path = List.filled_by(
    13,
    i => from.mix(to, gap + (1.0 - 2.0 * gap) * F64(i) / 12.0).normalize_or_zero(),
  )
  brush.line(path, color, 1.3)
}
