// Maps the sky to the screen. The projection is stereographic, which keeps a constellation's shape
// wherever it's drawn, even straight overhead.
import ./sky { Direction, Sky, toward }
import ./stars { StarId }

// Just above level, the horizon is a very large circle, and never a line that needs its own case.
pub const lowest_pitch = 1.0

// How far down the screen a level gaze meets it. style.css keeps cards off a rising star, so its
// --horizon must match this. It also works from `lowest_pitch`, the fullest zoom and the scale.
const horizon_share = 0.66

pub data Gaze { bearing: F64, pitch: F64 = lowest_pitch, zoom: F64 = 1.0 }

pub fn Gaze.turned(self, right: F64, up: F64, magnify: F64 = 1.0) -> Gaze {
  Gaze {
    bearing: (@bearing + right).floor_mod(360.0),
    pitch: (@pitch + up).clamp(lowest_pitch, 90.0),
    zoom: (@zoom * magnify).clamp(0.65, 3.0),
  }
}

// Brings something in the sky into view. It's a little high, so that the sea shows if it can.
pub fn Gaze.finding(self, direction: Direction) -> Gaze {
  Gaze {
    bearing: sky.bearing_of(direction),
    pitch: sky.altitude_of(direction) - 15.0 / @zoom,
    zoom: @zoom,
  }.turned(0.0, 0.0)
}

pub data Point { x: F64, y: F64 }

pub fn Point.distance_to(self, other: Point) -> F64 { (@x - other.x).hypot(@y - other.y) }

// `center` is where the gaze meets the screen. It's low for a level gaze, to show more sky than
// sea.
pub type Camera {
  pub readonly width: F64,
  pub readonly height: F64,
  pub readonly scale: F64,
  center: Point,
  forward: Direction,
  right: Direction,
  up: Direction,
}

pub fn Camera.new(gaze: Gaze, width: F64, height: F64) -> Camera {
  Camera {
    width,
    height,
    scale: 0.55 * (width + height) * gaze.zoom,
    center: Point {
      x: width / 2.0,
      y: height * (horizon_share - 0.16 * min(gaze.pitch / 60.0, 1.0)),
    },
    forward: toward(gaze.bearing, gaze.pitch),
    right: toward(gaze.bearing + 90.0, 0.0),
    up: toward(gaze.bearing, gaze.pitch + 90.0),
  }
}

// Returns none for what's well behind the sailor's back. The point may be off the screen.
pub fn Camera.project(self, direction: Direction) -> Point? {
  ahead = direction.dot(@forward)
  if ahead < -0.3 { return none }
  stretch = @scale / (1.0 + ahead)
  Point {
    x: @center.x + stretch * direction.dot(@right),
    y: @center.y - stretch * direction.dot(@up),
  }
}

// Returns none unless the point is within `margin` pixels of the screen.
pub fn Camera.on_screen(self, direction: Direction, margin: F64 = 0.0) -> Point? {
  point = try @project(direction)
  if -margin <= point.x <= @width + margin and -margin <= point.y <= @height + margin {
    point
  } else {
    none
  }
}

pub data Circle { center: Point, radius: F64 }

// The sky is inside this circle, and the sea is outside it.
pub fn Camera.horizon(self) -> Circle {
  radius = @scale / @forward.z
  Circle { center: Point { x: @center.x, y: @center.y - radius * @up.z }, radius }
}

// The keyboard points where she looks. The middle of the screen never comes down to the sea.
pub fn Camera.aim(self) -> Point { @center }

// The visible star that a tap at this point most likely means. A bright one is easier to hit.
pub fn Camera.pick(self, now: Sky, at: Point, reach: F64) -> StarId? {
  var best: StarId? = none, best_miss = reach
  for star in stars.catalog {
    if not now.shows(star) { continue }
    point = @on_screen(now.direction_of(star)) else continue
    miss = point.distance_to(at) * (if star.is_bright() { 0.5 } else { 1.0 })
    if miss < best_miss {
      best = star.id
      best_miss = miss
    }
  }

  best
}
