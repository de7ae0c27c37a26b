// The invented sky. Saved notebooks name stars by their ids, so a test pins this catalog.
import random
import ./angles

pub const star_count = 1200
const bright_count = 96

// A smaller magnitude is a brighter star. One this bright can be seen even by day.
pub const bright_magnitude = 200

pub type StarId = Int where 0 <= it < star_count
pub type Tint = blue | white | gold | amber | red | green | violet

// The declination is the latitude that a star passes over, and the ascension is its place around
// the sky. The magnitude is in hundredths.
pub data Star { key id: StarId, declination: F64, ascension: F64, magnitude: Int, tint: Tint }

// The stars in the order of their ids, which is from brightest to faintest.
pub const catalog: List<Star> = invent_stars()

pub fn star(id: StarId) -> Star { catalog[id] }

pub fn Star.is_bright(self) -> Bool { @magnitude <= bright_magnitude }

fn invent_stars() -> List<Star> {
  var rng = random.new(1769)

  // Each bright star has a band of the sky to itself, so that one rises near almost any bearing.
  var bands = List.filled_by(bright_count, band => (F64(band) + 0.5) / F64(bright_count))
  rng.shuffle(edit bands)

  var stars = List<Star>()
  for id in 0..star_count {
    height = bands.get(id) else rng.float()
    stars.push(Star {
      id,
      declination: angles.asin(2.0 * height - 1.0).round_to(2),
      ascension: (360.0 * rng.float()).round_to(2),
      magnitude: magnitude_of(id),
      tint: tint_of(rng.below(100)),
    })
  }

  stars
}

// As in a real sky, each step fainter has many more stars than the one before.
fn magnitude_of(id: StarId) -> Int {
  bright_magnitude + (200.0 * (F64(id + 1) / F64(bright_count)).log10()).ceil().to_int_clamped()
}

table tint_of(roll: Int) -> Tint {
  0..=23  => :blue
  24..=49 => :white
  50..=66 => :gold
  67..=79 => :amber
  80..=87 => :red
  88..=93 => :green
  else    => :violet
}
