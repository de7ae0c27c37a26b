// Paints an island and the signs that betray it.
import browser
import math { tau }
import random
import ../rules/angles { cos, sin }
import ../rules/signs { Sighting, Sign }
import ../rules/sky { Direction, toward }
import ./brush { Brush, ramp, rgb }
import ./skyline

// A flat picture that stands on a bearing. One of its units is `size` degrees.
data Flat { bearing: F64, altitude: F64, size: F64 }

fn Flat.at(self, x: F64, y: F64) -> Direction {
  toward(@bearing + x * @size, @altitude + y * @size)
}

// From 0 where a sign comes into sight to 1 once it's plain.
fn plainness(seen: Sighting, sign: Sign, over: F64) -> F64 {
  ramp(sign.reach - seen.distance, 0.0, over)
}

pub fn paint_island(brush: Brush, seen: Sighting) {
  if seen.sign != :land { return }
  outline = skyline.outline(seen.island)
  size = 33.0 / max(seen.distance, 1.0)

  // Its peaks come over the horizon first.
  top = outline.map(point => point.y).max() else 0.0
  flat = Flat {
    bearing: seen.bearing,
    altitude: size * top * (plainness(seen, :land, 1.6) - 1.0) * 0.85,
    size,
  }

  color = brush.by_light(rgb(3.0, 9.0, 18.0), rgb(30.0, 38.0, 58.0)).css()
  ridge = outline.map(point => flat.at(point.x, point.y))
  brush.shape(ridge + outline.map(point => flat.at(-point.x, -0.05)), color)
  for i, x in [-0.84, -0.77, -0.72, -0.6, -0.1, 0.06, 0.52, 0.58, 0.71, 0.8] {
    ground = skyline.height_of(seen.island, x)
    if ground < 0.16 { paint_palm(brush, flat, x, ground, i, color) }
  }

  for x in [-0.52, -0.44, -0.2, 0.3, 0.42] {
    fire = brush.camera.project(flat.at(x, 0.016)) else continue
    brush.glow(
      fire,
      size * (0.7 + 0.1 * (5.0 * brush.seconds + 40.0 * x).sin()),
      rgb(255.0, 150.0, 60.0),
      0.6,
    )
    brush.disc(fire, size / 18.0, "#ffd9a0")
  }
}

fn paint_palm(brush: Brush, flat: Flat, x: F64, ground: F64, number: Int, color: Str) {
  top_x = x + 0.025 * F64(number * 2).sin()
  top_y = ground + 0.1 + 0.02 * F64(number * 5).cos()
  brush.shape(
    [
      flat.at(x - 0.005, ground - 0.02),
      flat.at(top_x - 0.002, top_y),
      flat.at(top_x + 0.002, top_y),
      flat.at(x + 0.005, ground - 0.02),
    ],
    color,
  )
  for angle in [-125.0, -90.0, -50.0, 0.0, 50.0, 90.0, 125.0] {
    (across, up) = (0.05 * sin(angle), 0.035 * cos(angle))
    brush.shape(
      [
        flat.at(top_x, top_y),
        flat.at(top_x + 0.6 * across, top_y + 0.6 * up + 0.014),
        flat.at(top_x + across, top_y + up),
      ],
      color,
    )
  }
}

// A cloud stands still above each island, and the lagoon tints its underside green.
pub fn paint_cloud(brush: Brush, seen: Sighting) {
  flat = Flat {
    bearing: seen.bearing,
    altitude: 36.0 / (seen.distance + 0.7) - 2.2,
    size: 90.0 / (seen.distance + 4.5),
  }

  strength = 0.4 + 0.6 * plainness(seen, :cloud, 1.0)
  underside = brush.by_light(rgb(62.0, 132.0, 128.0), rgb(168.0, 196.0, 168.0))
  crown = brush.by_light(rgb(92.0, 100.0, 146.0), rgb(255.0, 204.0, 190.0))
  base = brush.camera.on_screen(flat.at(0.0, -0.1), margin: 500.0) else return
  top = brush.camera.project(flat.at(0.0, 0.6)) else return
  shade = brush.pen.create_linear_gradient(base.x, base.y, top.x, top.y)
  shade.add_color_stop(0.0, underside.css(alpha: 0.0))
  shade.add_color_stop(0.17, underside.css(alpha: 0.3 * strength))
  shade.add_color_stop(0.42, (crown * 0.8).css(alpha: 0.4 * strength))
  shade.add_color_stop(1.0, crown.css(alpha: 0.55 * strength))
  brush.pen.fill_style = shade

  // Three thin layers of puffs build up to a soft edge.
  for layer in 0..3 { fill_puffs(brush, flat, 3 * Int(seen.island) + layer) }
}

fn fill_puffs(brush: Brush, flat: Flat, seed: Int) {
  var rng = random.new(seed)
  brush.pen.begin_path()
  for i in 0..46 {
    x = F64(i) / 18.0 - 1.25 + 0.02 * (0.3 * brush.seconds + F64(i + seed)).sin()
    tower = (-3.5 * (x - 0.15) * (x - 0.15)).exp()
    y = (0.42 * tower + 0.06 * (1.3 - x.abs())) * rng.float()
    radius = (0.13 - 0.08 * x.abs() + 0.09 * tower) * (0.4 + 0.6 * rng.float())
    at = brush.camera.project(flat.at(x, y)) else continue
    edge = brush.camera.project(flat.at(x, y + radius)) else continue
    brush.pen.move_to(at.x, at.y)
    brush.pen.arc(at.x, at.y, at.distance_to(edge), 0, tau)
  }

  brush.pen.fill()
}

// Terns pass the boat on their way home, and dwindle toward the land.
pub fn paint_birds(brush: Brush, seen: Sighting) {
  if seen.sign == :cloud { return }
  for i in 0..9 {
    flown = (brush.seconds / 16.0 + F64(i) * 0.382).floor_mod(1.0)
    nearness = 1.0 / (1.0 + 4.0 * flown)
    flat = Flat {
      bearing: seen.bearing + 55.0 * nearness * F64(i * 7 + 1).sin(),
      altitude: 1.0 + nearness * (22.0 + 9.0 * F64(i * 3).cos()),
      size: 2.4 * nearness,
    }

    beat = (6.0 * brush.seconds + F64(i)).sin()
    (elbow, tip) = (0.25 + 0.15 * beat, 0.1 + 0.45 * beat)
    wings = [
      flat.at(-1.0, tip),
      flat.at(-0.45, elbow),
      flat.at(0.0, 0.0),
      flat.at(0.45, elbow),
      flat.at(1.0, tip),
    ]
    alpha = ramp(flown, 0.0, 0.08) - ramp(flown, 0.7, 1.0)
    brush.line(wings, rgb(232.0, 236.0, 245.0).css(alpha: 0.9 * alpha), 0.8 + 2.0 * nearness)
  }
}
