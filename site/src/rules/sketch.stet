// A constellation that's still being drawn. It's just the taps so far, which makes undoing exact.
import json { Json }
import ./constellations { Line }
import ./stars { StarId }

pub data Sketch { taps: List<StarId> }
pub Sketch is Json

// `tip` is the star that the next line starts from.
pub data Figure { lines: List<Line> = [], tip: StarId? = none }

// Each tap draws a line from the last. Tapping the same star again lifts the pen.
pub fn Sketch.figure(self) -> Figure {
  var figure = Figure {}
  for star in @taps {
    if figure.tip is some(from) and from != star and not figure.joins(from, star) {
      figure.lines.push(Line { from, to: star })
    }

    figure.tip = if figure.tip == star { none } else { star }
  }

  figure
}

fn Figure.joins(self, a: StarId, b: StarId) -> Bool {
  @lines.any(line => line.touches(a) and line.touches(b))
}
