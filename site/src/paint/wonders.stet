// Paints the River, which is the galaxy, and the Arch, which is the planet's ring.
import browser
import random
import vectors { Vec3, vec3 }
import ../rules/angles { cos, sin }
import ../rules/sky { Direction, among_stars }
import ./brush { Brush, Color, ramp, rgb }

data Haze { fixed: Vec3<F64>, size: F64, color: Color }

const hazes: List<Haze> = invent_hazes()

fn invent_hazes() -> List<Haze> {
  var rng = random.new(7)
  List.filled_by(72, i => {
    along = 5.0 * F64(i)
    color = rgb(50.0, 170.0, 200.0).mix(rgb(180.0, 90.0, 230.0), 0.5 + 0.5 * sin(5.0 * along))
    Haze { fixed: in_river(along, 3.0 * rng.normal()), size: 0.07 + 0.1 * rng.float(), color }
  })
}

fn in_river(along: F64, across: F64) -> Vec3<F64> {
  flat = among_stars(across, along)
  vec3(flat.x * cos(58.0) - flat.z * sin(58.0), flat.y, flat.x * sin(58.0) + flat.z * cos(58.0))
}

// Each haze is speckled with a different run of these offsets.
const dust: List<Vec3<F64>> = scatter_dust()

fn scatter_dust() -> List<Vec3<F64>> {
  var rng = random.new(11)
  List.filled_by(200, _ => vec3(rng.normal(), rng.normal(), rng.normal()) * 0.09)
}

pub fn paint_river(brush: Brush) {
  darkness = 1.0 - ramp(brush.sky.daylight(), 0.1, 0.7)
  if darkness == 0.0 { return }
  for i, haze in hazes {
    radius = haze.size * brush.camera.scale
    at = brush.camera.on_screen(brush.sky.seen(haze.fixed), margin: 2.0 * radius) else continue
    brush.glow(at, radius, haze.color, 0.17 * darkness)
    brush.pen.fill_style = rgb(190.0, 205.0, 255.0).css(alpha: 0.32 * darkness)
    first = i * 37 % 140
    for offset in dust[first..first + 60] {
      mote = brush.camera.on_screen(brush.sky.seen((haze.fixed + offset).normalize_or_zero()))
        else continue
      brush.pen.fill_rect(mote.x, mote.y, 1.1, 1.1)
    }
  }
}

// Its edges are measured in radii of the planet.
data Band { inner: F64, outer: F64, color: Color, alpha: F64 }

const bands = [
  Band { inner: 1.72, outer: 1.9, color: rgb(150.0, 170.0, 220.0), alpha: 0.09 },
  Band { inner: 1.9, outer: 2.04, color: rgb(240.0, 205.0, 175.0), alpha: 0.2 },
  Band { inner: 2.04, outer: 2.24, color: rgb(255.0, 220.0, 180.0), alpha: 0.3 },
  Band { inner: 2.3, outer: 2.56, color: rgb(225.0, 205.0, 205.0), alpha: 0.19 },
  Band { inner: 2.66, outer: 2.72, color: rgb(190.0, 205.0, 240.0), alpha: 0.15 },
]

pub fn paint_arch(brush: Brush) {
  for degree in 0..360 {
    from = brush.sky.seen(among_stars(0.0, F64(degree)))
    to = brush.sky.seen(among_stars(0.0, F64(degree + 1)))
    for band in bands {
      corner = from_deck(from * band.outer)
      if corner.z < -0.05 or brush.camera.on_screen(corner, margin: 200.0) is none { continue }
      corners = [
        corner,
        from_deck(to * band.outer),
        from_deck(to * band.inner),
        from_deck(from * band.inner),
      ]
      brush.shape(
        corners,
        band.color.css(alpha: band.alpha * sunlit(from * band.outer, brush.sky.sun())),
      )
    }
  }
}

// The ring is near enough that it matters where on the planet it's seen from.
fn from_deck(from_center: Vec3<F64>) -> Direction {
  (from_center - vec3(0.0, 0.0, 1.0)).normalize_or_zero()
}

// The planet's shadow falls across the ring on the side away from the sun.
fn sunlit(point: Vec3<F64>, sun: Direction) -> F64 {
  if point.dot(sun) > 0.0 { return 1.0 }
  0.14 + 0.86 * ramp(point.cross(sun).length(), 0.8, 1.2)
}
