// Sailing directions hold stars and never names, so they can't go stale when a name changes.
import ./angles
import ./globe { Latitude }
import ./islands { Island }
import ./sky
import ./stars { Star }
import ./voyage { boat_speed }

// A guide star rises within this many degrees of the bearing that it stands for.
pub const guide_tolerance = 3.0

// The rest of a leg's path rises within this many.
const path_tolerance = 6.0

// No star rises in the west, so a boat that's bound that way keeps a rising star dead astern.
pub type Side = ahead | astern

fn Side.bearing(self, heading: F64) -> F64 {
  if self == :ahead { heading } else { heading - 180.0 }
}

pub data Leg {
  from: Island,
  key to: Island,
  heading: F64,
  side: Side,
  guide: Star?,
  overhead: Star?,
}

pub fn leg(from: Island, to: Island) -> Leg {
  claim result.from == from and result.to == to
  claim identical(result.heading, from.anchorage().heading_to(to.place()))
  claim (result.side == :ahead) == (result.heading <= 180.0)

  // Nobody is sent after a faint star, or one that rises somewhere else or not at all.
  claim if result.guide is some(star) {
    star.magnitude <= 200
      and sky.rising_bearing(star, from.place().latitude) is some(rising)
      and angles.gap(
        rising,
        if result.side == :ahead { result.heading } else { result.heading - 180.0 },
      ) <= 3.0
  }

  claim if result.overhead is some(star) {
    star.magnitude <= 200 and (star.declination - to.latitude).abs() <= 2.0
  }

  // Both are stars of the real sky.
  claim if result.guide is some(star) {
    any real in stars.catalog { identical(real, star) }
  }

  claim if result.overhead is some(star) {
    any real in stars.catalog { identical(real, star) }
  }

  heading = from.anchorage().heading_to(to.place())
  side: Side = if heading <= 180.0 { :ahead } else { :astern }
  guide = guide_star(stars.catalog, from.place().latitude, side.bearing(heading))
  Leg {
    from,
    to,
    heading,
    side,
    guide,
    overhead: overhead_star(stars.catalog, to.place().latitude),
  }
}

// The whole hours that a page gives for this leg.
pub fn Leg.hours(self) -> F64 {
  ((@from.anchorage().distance_to(@to.place()) - islands.reef_radius) / boat_speed).round()
}

// The stars that she steers by: the guide, and then the others in the order that they rise.
pub fn Leg.path(self) -> List<Star> {
  guide = @guide else return []
  [guide] + @followers(guide, stars.catalog)
}

spec fn Leg.follows(self, guide: Star, star: Star) -> Bool {
  latitude = @from.place().latitude
  star.id != guide.id
    and star.magnitude <= 200
    and sky.rising_bearing(star, latitude) is some(rising)
    and angles.gap(rising, if @side == :ahead { @heading } else { @heading - 180.0 }) <= 6.0
    and sky.hours_between_risings(guide, star, latitude) is some(later)
    and later <= @hours()
}

fn Leg.followers(self, guide: Star, candidates: [Star]) -> List<Star> {
  claim every star in result {
    @follows(guide, star) and any each in candidates { identical(each, star) }
  }

  claim every star in candidates {
    if @follows(guide, star) {
      any each in result { identical(each, star) }
    }
  }

  latitude = @from.place().latitude
  candidates
    .filter(
      star => star.id != guide.id
        and star.is_bright()
        and rises_near(star, latitude, @side.bearing(@heading), tolerance: path_tolerance)
        and sky.hours_between_risings(guide, star, latitude) is some(later)
        and later <= @hours()
    )
    .sorted_by(star => sky.hours_between_risings(guide, star, latitude) else panic("both rise"))
}

// The brightest star that can guide a boat along this bearing.
fn guide_star(candidates: [Star], latitude: Latitude, bearing: F64) -> Star? {
  claim if result is some(chosen) {
    any each in candidates { identical(each, chosen) }
  }

  claim if result is some(chosen) { can_guide(chosen, latitude, bearing) }
  claim every other in candidates {
    if can_guide(other, latitude, bearing) {
      result is some(chosen) and chosen.magnitude <= other.magnitude
    }
  }

  candidates.filter(star => can_guide(star, latitude, bearing)).min_by(star => star.magnitude)
}

fn can_guide(star: Star, latitude: Latitude, bearing: F64) -> Bool {
  star.is_bright() and rises_near(star, latitude, bearing)
}

pub fn rises_near(
  star: Star,
  latitude: Latitude,
  bearing: F64,
  tolerance: F64 = guide_tolerance,
) -> Bool {
  sky.rising_bearing(star, latitude) is some(rising) and angles.gap(rising, bearing) <= tolerance
}

// The brightest of the bright stars that pass straight over this latitude.
pub fn overhead_star(candidates: [Star], latitude: Latitude) -> Star? {
  claim if result is some(chosen) {
    any each in candidates { identical(each, chosen) }
  }

  claim if result is some(chosen) { chosen.is_bright() and sky.passes_overhead(chosen, latitude) }
  claim every other in candidates {
    if other.magnitude <= 200 and (other.declination - latitude).abs() <= 2.0 {
      result is some(chosen) and chosen.magnitude <= other.magnitude
    }
  }

  candidates
    .filter(star => star.is_bright() and sky.passes_overhead(star, latitude))
    .min_by(star => star.magnitude)
}

// An island's page has the way on to the east, and the way back to each island that's been found.
pub fn page(island: Island, found: [Island]) -> List<Leg> {
  // Each leg is worked out from this island, so all that `leg` claims is true of it.
  claim every each in result { identical(each, leg(island, each.to)) }

  // No way is left out, and no island to the west is given away.
  claim every other: Island {
    result.any(each => each.to == other)
      == (island.eastern_neighbors().has(other)
        or (island.western_neighbors().has(other) and found.has(other)))
  }

  back = island.western_neighbors().filter(neighbor => found.has(neighbor))
  (island.eastern_neighbors() + back).map(neighbor => leg(island, neighbor))
}

// The pages that tell of an island which hasn't been found yet.
pub fn pages_with_rumors(found: [Island]) -> List<Island> {
  found.filter(island => island.eastern_neighbors().any(neighbor => not found.has(neighbor)))
}

// The claims above would hold of directions that named no star at all. The prover can't follow
// trigonometry, so the build works out every leg of every page.
const has_stars_for_every_leg: Bool = Island.all.all(island => {
  legs = page(island, Island.all)
  legs.any(each => each.side == :ahead)
    and legs.all(each => each.guide is not none and each.overhead is not none)
})

pub proof fn nobody_is_left_without_a_star() { claim has_stars_for_every_leg }
