// What every painter needs: a pen, a view of the sky, and a few common strokes.
import browser
import math { tau }
import ../rules/camera { Camera, Point }
import ../rules/sky { Direction, Sky }

pub data Color { r: F64, g: F64, b: F64 }
pub Color is vector

pub fn rgb(r: F64, g: F64, b: F64) -> Color { Color { r, g, b } }

pub fn Color.mix(self, other: Color, share: F64) -> Color { self + (other - self) * share }

pub fn Color.css(self, alpha: F64 = 1.0) -> Text {
  "rgb({@r.round()} {@g.round()} {@b.round()} / {(1000.0 * alpha).round() / 1000.0})"
}

// Eases from 0 at `from` to 1 at `to`.
pub fn ramp(value: F64, from: F64, to: F64) -> F64 {
  share = ((value - from) / (to - from)).clamp(0.0, 1.0)
  share * share * (3.0 - 2.0 * share)
}

// `seconds` moves only what's decoration, such as waves and twinkling.
pub data Brush { pen: CanvasRenderingContext2D, camera: Camera, sky: Sky, seconds: F64 }

pub fn Brush.by_light(self, night: Color, day: Color) -> Color { night.mix(day, @sky.daylight()) }

pub fn Brush.circle(self, at: Point, radius: F64) {
  @pen.begin_path()
  @pen.arc(at.x, at.y, radius, 0, tau)
}

pub fn Brush.disc(self, at: Point, radius: F64, color: Str) {
  @pen.fill_style = color
  @circle(at, radius)
  @pen.fill()
}

pub fn Brush.glow(self, at: Point, radius: F64, color: Color, alpha: F64) {
  fade = @pen.create_radial_gradient(at.x, at.y, 0, at.x, at.y, radius)
  for (offset, share) in [(0.0, 1.0), (0.25, 0.5), (0.6, 0.13), (1.0, 0.0)] {
    fade.add_color_stop(offset, color.css(alpha: alpha * share))
  }

  @pen.fill_style = fade
  @pen.fill_rect(at.x - radius, at.y - radius, 2.0 * radius, 2.0 * radius)
}

// A shape that reaches behind the sailor's back is left out, so keep each one small.
pub fn Brush.shape(self, corners: [Direction], color: Str) {
  @pen.begin_path()
  for corner in corners {
    point = @camera.project(corner) else return
    @pen.line_to(point.x, point.y)
  }

  @pen.fill_style = color
  @pen.fill()
}

pub fn Brush.line(self, path: [Direction], color: Str, width: F64) {
  @pen.begin_path()
  var is_joined = false
  for direction in path {
    point = @camera.project(direction)
    if point is some(at) {
      if is_joined { @pen.line_to(at.x, at.y) } else { @pen.move_to(at.x, at.y) }
    }

    is_joined = point is not none
  }

  @pen.stroke_style = color
  @pen.line_width = width
  @pen.stroke()
}
