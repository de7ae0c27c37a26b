import ../navigator { Fix }
import ../sailor { every_leg }
import ./sky { Sky }
import ./words

// Finds where a star rises as a sailor would, by watching the horizon for a whole day.
fn watched_rising(star: Star, island: Island) -> F64? {
  var was_down = false
  for step in 0..=2401 {
    direction = Sky(island.anchorage(), F64(step) / 100.0).direction_of(star)
    if was_down and direction.z >= 0.0 { return sky.bearing_of(direction) }
    was_down = direction.z < 0.0
  }

  none
}

test "every leg has a bright star that's seen to rise on its line" {
  expect every_leg.size == 28
  for each in every_leg {
    guide = each.guide else panic("no guide from {each.from.title} to {each.to.title}")
    rising = watched_rising(guide, each.from) else panic("the guide never rose")
    steered = if each.side == :ahead { rising } else { rising + 180.0 }
    expect guide == stars.star(guide.id) and guide.magnitude <= 200
    expect angles.gap(steered, each.heading) <= 3.1
  }
}

test "every island has a bright star that's seen to pass over it" {
  for each in every_leg {
    star = each.overhead else panic("no star over {each.to.title}")
    heights =
      List.filled_by(1440, minute => Sky(each.to.place(), F64(minute) / 60.0).direction_of(star).z)
    expect heights.any(height => angles.asin(height) >= 87.99)
  }
}

test "rising stars ahead lead from home to every island, and home again" {
  var reached = Set<Island>()
  var frontier: List<Island> = [islands.home]
  while frontier.pop() is some(island) {
    for each in page(island, []) {
      expect each.side == :ahead
      if not reached.has(each.to) { frontier.push(each.to) }
      reached.add(each.to)
    }
  }

  expect reached.size == 12
}

test "a page gives the way back only to islands that were found" {
  expect page(:ilune, [:oruma, :kavu, :ilune]).map(each => (each.to, each.side))
    == [(:senna, :ahead), (:kavu, :astern)]
}

test "a faint star, a distant one and one that never sets are passed over" {
  good = Star { id: 0, declination: 2.0, ascension: 0.0, magnitude: 200, tint: :red }
  faint = Star { ..good, declination: 0.0, magnitude: 201 }
  distant = Star { ..good, declination: 3.5, magnitude: -100 }
  expect guide_star([faint, distant, good], 0.0, 90.0) == good
  expect guide_star([faint, distant], 0.0, 90.0) is none
  expect guide_star([], 0.0, 90.0) is none
  expect guide_star([Star { ..good, declination: 80.0 }], 30.0, 0.0) is none
  expect guide_star([good, Star { ..good, id: 1 }], 0.0, 90.0) == good
}

test "an island that was passed by stays a rumor" {
  expect pages_with_rumors([:oruma, :kavu, :ilune]) == [:oruma, :ilune]
  expect pages_with_rumors(Island.all).is_empty()
}

fn path_ids(from: Island, to: Island) -> List<Int> {
  leg(from, to).path().map(star => Int(star.id))
}

test path_ids {
  :oruma, :kavu   => [4, 18, 25, 46]
  :oruma, :tessil => [17, 7, 53, 70, 55, 41]
  :kavu, :oruma   => [4, 18, 25, 46, 13]
  :kavu, :ilune   => [3, 52, 27, 17, 7, 70, 55]
}

// Lolo is 18.28 hours from Ashai, which the page gives as 18. Star 56 rises 18.04 after the guide.
test "a path ends with the hours that its page states" {
  expect words.course(leg(:ashai, :lolo)) == "Hold west-southwest for about 18 hours."
  expect path_ids(:ashai, :lolo) == [19, 43, 53, 41, 79]
}

test "every path is what a navigator sees come up on its line, from the guide on" {
  set_time_limit(2m)
  for each in every_leg {
    line = if each.heading <= 180.0 { each.heading } else { each.heading - 180.0 }
    (latitude, longitude) = (each.from.latitude, each.from.anchorage().longitude)
    on_line = stars.catalog[..96].filter(
      star => navigator.rising(star.declination, latitude).is_near(line, 6.0)
    )

    var seen = List<(Int, Star)>()
    for minute in 0..48 * 60 {
      fix = Fix { latitude, longitude, hours: F64(minute) / 60.0, heading: 0.0 }
      later = Fix { ..fix, hours: F64(minute + 1) / 60.0 }
      for star in on_line {
        height = fix.sight(star.declination, star.ascension).altitude
        if height < 0.0 and later.sight(star.declination, star.ascension).altitude >= 0.0 {
          seen.push((minute, star))
        }
      }
    }

    (start, _) = seen.first_where(((_, star)) => star == each.guide) else panic("it never rose")
    in_time = seen.filter(((minute, _)) => 0.0 <= F64(minute - start) / 60.0 <= each.hours())
    expect each.path() == in_time.map(((_, star)) => star)
  }
}
