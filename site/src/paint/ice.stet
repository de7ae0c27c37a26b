// Paints the pack ice that stops the boat. It lies on the water, below her eyes, so it hides no
// star.
import browser
import random
import vectors { Vec2, vec2, vec3 }
import ../rules/angles { cos, sin }
import ../rules/globe { Latitude, ice_latitude }
import ../rules/sky { Direction, toward }
import ./brush { Brush, rgb }
import ./sea

// The ice comes over the horizon when it's this many degrees away.
const sight_range = 6.0

// At the edge, it lies this many meters from her, just clear of the bow.
const nearest_meters = 7.0

// `pole` is 1 for the north and -1 for the south, and `edge` is how many meters away the ice looks.
data Pack { brush: Brush, pole: F64, edge: F64 }

pub fn is_in_sight(latitude: Latitude) -> Bool { ice_latitude - latitude.abs() < sight_range }

pub fn paint_ice(brush: Brush, latitude: Latitude, drift: Vec2<F64>) {
  if not is_in_sight(latitude) { return }
  nearness = 1.0 - (ice_latitude - latitude.abs()) / sight_range
  pack = Pack {
    brush,
    pole: if latitude > 0.0 { 1.0 } else { -1.0 },
    edge: nearest_meters / (nearness * nearness),
  }

  for side in [-1.0, 1.0] { pack.paint_sheet(side) }
  pack.paint_floes(drift.x)
}

// A point that's some meters east of the boat, and some beyond the edge of the ice.
fn Pack.at(self, east: F64, beyond: F64, height: F64) -> Direction {
  vec3(east, @pole * (@edge + beyond), height - sea.eye_height).normalize_or_zero()
}

// Solid ice runs out to the horizon. This paints the half that's to one side of the pole.
fn Pack.paint_sheet(self, side: F64) {
  var far = List<Direction>(), near = List<Direction>()
  for step in -1..90 {
    from_pole = side * F64(step)
    horizon = toward(if @pole > 0.0 { from_pole } else { 180.0 - from_pole }, 0.0)
    shore = @at((@edge + 14.0) * angles.tan(from_pole), 14.0, 0.0)
    if @brush.camera.project(horizon) is none or @brush.camera.project(shore) is none { continue }
    far.push(horizon)
    near.push(shore)
  }

  @brush.shape(
    far + near.reversed(),
    @brush.by_light(rgb(104.0, 134.0, 164.0), rgb(206.0, 186.0, 210.0)).css(),
  )
}

// Rows of floes lie along the edge, from the farthest to the nearest, and pass as she sails by
// them.
fn Pack.paint_floes(self, eastward: F64) {
  var rng = random.new(7)
  for (beyond, radius) in [
    (30.0, 6.0), (19.0, 4.0), (12.0, 2.8), (7.4, 2.0), (3.9, 1.4), (1.3, 1.0),
  ] {
    length = 40.0 * 2.3 * radius
    for i in 0..40 {
      east =
        (2.3 * radius * (F64(i) + 0.3 * rng.float()) - eastward).floor_mod(length) - length / 2.0
      middle = vec2(east, beyond + 0.6 * radius * (rng.float() - 0.5))
      corners = List.filled_by(7, corner => {
        angle = 360.0 * (F64(corner) + 0.7 * rng.float()) / 7.0
        middle + vec2(sin(angle), cos(angle)) * radius * (0.75 + 0.45 * rng.float())
      })

      @paint_floe(corners, 0.92 + 0.16 * rng.float())
    }
  }
}

// The darker shape at the waterline shows as the floe's side.
fn Pack.paint_floe(self, corners: [Vec2<F64>], shade: F64) {
  snow = @brush.by_light(rgb(124.0, 154.0, 182.0), rgb(226.0, 208.0, 224.0))
  for (height, color) in [(0.0, snow * 0.55), (0.16, snow * shade)] {
    @brush.shape(corners.map(corner => @at(corner.x, corner.y, height)), color.css())
  }
}
