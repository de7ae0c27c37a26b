// Paints the outrigger canoe around the sailor. Its parts are measured in meters: x to starboard,
// y toward the bow, and z above the water.
import browser
import vectors { Vec3, vec3 }
import ../rules/angles { cos, sin }
import ../rules/signs { Sighting }
import ../rules/sky { Direction }
import ./brush { Brush, Color, ramp, rgb }
import ./sea

// `sail` goes from 0 when it's furled to 1 when it's spread.
pub data Pose { heading: F64, sail: F64 }

data Canoe { brush: Brush, pose: Pose }

const half_length = 6.0
const solid_matting = 0.72
const sheer_matting = 0.12
const lantern = vec3(-0.42, 3.9, 1.28)
const lamplight = rgb(255.0, 176.0, 92.0)

pub fn paint_canoe(brush: Brush, pose: Pose, sighting: Sighting?) {
  canoe = Canoe { brush, pose }
  canoe.paint_outrigger()
  canoe.paint_hull()
  canoe.paint_paddle()
  canoe.paint_sail(sighting)
  canoe.paint_lantern()
}

fn Canoe.seen(self, part: Vec3<F64>) -> Direction {
  pitching = 0.008 * part.y * (0.9 * @brush.seconds).sin()
  rolling = 0.015 * part.x * (0.7 * @brush.seconds).sin()
  (across, along) = (sin(@pose.heading), cos(@pose.heading))
  height = part.z + pitching + rolling - sea.eye_height
  vec3(part.x * along + part.y * across, part.y * along - part.x * across, height)
    .normalize_or_zero()
}

fn Canoe.wood(self, at: Vec3<F64>, shade: F64) -> Text {
  lit = lamplight * (0.36 / (1.0 + 0.7 * (at - lantern).length_squared()))
  ((@brush.by_light(rgb(48.0, 38.0, 38.0), rgb(104.0, 64.0, 52.0)) + lit) * shade).css()
}

// The outline closes the hairline that would show between two planks.
fn Canoe.plank(self, corners: [Vec3<F64>], shade: F64) {
  outline = corners.map(corner => @seen(corner))
  color = @wood(vec3(0.0, corners[0].y, 0.65), shade)
  @brush.shape(outline, color)
  @brush.line(outline, color, 1.0)
}

// A straight pole looks curved from close by, so it's drawn in short pieces.
fn Canoe.pole(self, from: Vec3<F64>, to: Vec3<F64>, thickness: F64, shade: F64 = 1.0) {
  pieces = ((to - from).length() * 3.0).ceil()
  for i in 0..pieces.to_int_clamped() {
    (a, b) = (from.mix(to, F64(i) / pieces), from.mix(to, F64(i + 1) / pieces))
    distance = (a - vec3(0.0, 0.0, sea.eye_height)).length()
    @brush.line(
      [@seen(a), @seen(b)],
      @wood(a, shade),
      thickness * @brush.camera.scale / (2.0 * distance),
    )
  }
}

// A point on the deck, which narrows and sweeps up toward each end. `side` goes from -1 to 1.
fn deck_at(side: F64, y: F64) -> Vec3<F64> {
  along = y.abs() / half_length
  vec3(side * (0.03 + 0.85 * (1.0 - along.pow(2.4))), y, 0.65 + 0.55 * along.pow(5.0))
}

// The bow comes to a point, but the stern is cut off square, so that it can't be taken for one.
fn Canoe.paint_hull(self) {
  stem = deck_at(0.0, half_length)
  @pole(stem, stem + vec3(0.0, 0.15, 0.32), 0.08, shade: 1.3)
  stern_steps = 10
  stern = -0.4 * F64(stern_steps)
  @pole(deck_at(-1.0, stern), deck_at(1.0, stern), 0.16, shade: 1.3)
  for (end, steps) in [(-1.0, stern_steps), (1.0, 15)] {
    for step in reverse 0..steps {
      (near, far) = (end * 0.4 * F64(step), end * 0.4 * F64(step + 1))
      for (left, right, shade) in [(-1.0, -0.35, 0.7), (-0.35, 0.35, 0.85), (0.35, 1.0, 0.62)] {
        @plank(
          [deck_at(left, near), deck_at(left, far), deck_at(right, far), deck_at(right, near)],
          shade,
        )
      }

      if step % 2 == 0 {
        @pole(deck_at(-1.0, far), deck_at(1.0, far), 0.05, shade: 1.1)
      }

      for side in [-1.0, 1.0] {
        @pole(deck_at(side, near), deck_at(side, far), 0.08, shade: 1.3)
      }
    }
  }
}

// The steering paddle slants over the stern's port corner. It's all below her eyes, so it hides no
// rising star.
fn Canoe.paint_paddle(self) {
  (grip, tip) = (vec3(0.6, -3.3, 1.7), vec3(-2.7, -5.9, 0.1))
  neck = grip.mix(tip, 0.5)
  blade = [(0.0, 0.04), (0.15, 0.14), (0.4, 0.23), (0.7, 0.26), (0.9, 0.19), (1.0, 0.07)]
  for (side, shade) in [(1.0, 2.4), (-1.0, 2.0)] {
    edge = blade.map(((along, width)) => neck.mix(tip, along) + vec3(0.0, 0.0, side * width))
    @plank([neck] + edge + [tip], shade)
  }

  rest = grip.mix(tip, 0.27)
  @pole(vec3(rest.x, rest.y, 0.72), rest + vec3(0.0, 0.0, 0.14), 0.09, shade: 1.3)
  @pole(grip, neck, 0.07, shade: 2.0)
  @pole(grip - vec3(0.0, 0.0, 0.13), grip + vec3(0.0, 0.0, 0.13), 0.06, shade: 2.0)
}

fn Canoe.paint_outrigger(self) {
  @pole(vec3(-2.9, 5.2, 0.1), vec3(-2.9, 6.0, 0.32), 0.15, shade: 0.8)
  @pole(vec3(-2.9, -5.0, 0.1), vec3(-2.9, 5.2, 0.1), 0.26, shade: 0.8)
  for y in [-3.6, -2.0, 2.8, 4.3] {
    elbow = vec3(-2.4, y, 0.7)
    @pole(elbow, vec3(-2.9, y, 0.15), 0.08)
    @pole(deck_at(-1.0, y), elbow, 0.08)
  }
}

// The sail is a crab claw, whose two spars swing up and open like a fan. Stars show through its
// matting.
fn Canoe.sail_at(self, across: F64, up: F64) -> Vec3<F64> {
  lean = 80.0 - 66.0 * @pose.sail + across * (3.0 + 36.0 * @pose.sail)
  belly = 4.0 * across * (1.0 - across) * @pose.sail
  reach = up * (3.7 - 0.8 * belly)
  deck_at(1.0, 4.5) + vec3(reach * sin(lean), 0.3 * belly * up, reach * cos(lean))
}

// The matting turns sheer before a sign of land can pass behind it. The sail's middle is 25 degrees
// to starboard, and terns fly as much as 45 wide of their island.
fn Canoe.matting_alpha(self, sighting: Sighting?) -> F64 {
  seen = sighting else return solid_matting
  clearance = ramp(angles.gap(@pose.heading + 25.0, seen.bearing), 60.0, 80.0)
  solid_matting - (solid_matting - sheer_matting) * (1.0 - clearance) * @pose.sail
}

fn Canoe.paint_sail(self, sighting: Sighting?) {
  alpha = @matting_alpha(sighting)
  matting = @brush.by_light(rgb(112.0, 80.0, 62.0), rgb(214.0, 150.0, 110.0))
  for i in 0..10 {
    (left, right) = (F64(i) / 10.0, F64(i + 1) / 10.0)
    heights = [0.0, 0.25, 0.5, 0.75, 1.0]
    strip = heights.map(up => @sail_at(left, up)) + heights.map(up => @sail_at(right, 1.0 - up))
    @brush.shape(
      strip.map(corner => @seen(corner)),
      (matting * (1.0 - 0.12 * F64(i % 2))).css(alpha: alpha),
    )
  }

  // The hem keeps the sail's shape while its matting is sheer.
  hem = List.filled_by(11, i => @seen(@sail_at(F64(i) / 10.0, 1.0)))
  @brush.line(hem, matting.css(alpha: solid_matting), 1.5)
  for edge in [0.0, 1.0] { @pole(@sail_at(edge, 0.0), @sail_at(edge, 1.04), 0.04) }
}

fn Canoe.paint_lantern(self) {
  @pole(vec3(lantern.x, lantern.y, 0.72), lantern, 0.03)
  at = @brush.camera.project(@seen(lantern)) else return
  size = @brush.camera.scale * (1.0 + 0.05 * (7.0 * @brush.seconds).sin())
  @brush.glow(at, 0.06 * size, lamplight, 0.55)
  @brush.disc(at, 0.005 * size, "#ffe9bd")
}
