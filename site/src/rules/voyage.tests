import ../navigator { Fix }
import ./directions { Leg }
import ./notebook { Notebook }
import ./signs
import ./words

// Plays for up to five minutes, or until something happens.
fn Voyage.play(edit self) -> Event? {
  for _ in 0..3000 {
    if @advance(0.1) is some(event) { return event }
  }

  none
}

// Uses only what the sailor has: the guide star's rising, and then the birds.
fn follow(leg: Leg) -> Event? {
  var voyage = Voyage(port: leg.from)
  voyage.watch((try leg.guide).id, :rising)
  some(:seen(note)) = voyage.play() else return none
  voyage.steer(if leg.side == :ahead { note.degrees } else { note.degrees + 180.0 })
  voyage.hoist_sail()
  for _ in 0..200 {
    if voyage.advance(0.5) is some(event) { return event }
    if signs.sighting(voyage.place) is some(seen)
        and seen.island != leg.from
        and seen.sign != :cloud {
      voyage.steer(seen.bearing)
    }
  }

  none
}

test "every leg of every page leads to its island, despite the currents" {
  for island in Island.all {
    for leg in directions.page(island, Island.all) {
      expect (leg.from, follow(leg)) == (leg.from, some(Event.anchored(leg.to)))
    }
  }
}

test "a boat gets away from its anchorage on any heading, and never crosses the land" {
  var voyage = Voyage(port: each(Island.tessil, Island.vatiri, Island.kavu))
  voyage.steer(F64(each(0..24)) * 15.0)
  voyage.hoist_sail()
  for _ in 0..200 {
    expect voyage.advance(0.05) is none
    expect voyage.place.distance_to(voyage.port.place()) > reef_radius - 0.01
  }

  expect voyage.place.distance_to(voyage.port.place()) > 4.0
}

test "watching a star stops the boat, and notes where it passed" {
  var voyage = Voyage()
  voyage.hoist_sail()
  voyage.watch(34, :highest)
  some(:seen(note)) = voyage.play() else panic("nothing was seen")

  // Star 34 stands over latitude 32.09, and Oruma is at 22.
  expect note.degrees.is_near(10.09, 1e-6) and note.whereabouts == :at(:oruma)
  expect voyage.is_at_anchor() and voyage.activity == :resting
}

test "nobody waits for what can't be seen" (star: StarId, passage: Passage) {
  var voyage = Voyage()
  voyage.watch(star, passage)
  if voyage.activity is :watching(watch) {
    expect Sky(voyage.place, watch.until).shows(stars.star(star))
  } else {
    expect not stars.star(star).is_bright() or stars.star(star).declination.abs() >= 68.0
  }
}

test "no order interrupts a landfall" {
  var voyage = Voyage()
  voyage.hoist_sail()
  while voyage.activity == :sailing {
    voyage.steer(voyage.place.heading_to(Island.kavu.place()))
    _ = voyage.advance(0.5)
  }

  voyage.rest()
  voyage.hoist_sail()
  voyage.watch(17, :rising)
  voyage.turn_back()
  expect voyage.play() == Event.anchored(:kavu)
}

test "turning back takes the time that the distance needs" {
  var voyage = Voyage { ..Voyage(hours: 0.0), place: islands.home.anchorage().moved(180.0, 25.0) }
  voyage.turn_back()
  expect voyage.is_at_anchor() and voyage.hours.is_near(10.0, 1e-6)
}

fn noted(take voyage: Voyage, star: StarId, passage: Passage) -> Note {
  voyage.watch(star, passage)
  some(:seen(note)) = voyage.play() else panic("nothing was seen")
  note
}

// Star 21 passes over latitude 27.95.
test "a note names the island that it was made at, and has that island's sky" {
  for island in Island.all {
    note = noted(Voyage(port: island), 21, :highest)
    expect note.whereabouts == :at(island) and note.degrees.is_near(27.95 - island.latitude, 1e-6)
  }
}

// acos(sin 27.95 / cos 50) is 43.18.
test "a note that's made at sea names the last port, but has the boat's own sky" {
  voyage = Voyage { ..Voyage(port: :kavu), place: Place { latitude: -50.0, longitude: 40.0 } }
  (rising, highest) = (noted(voyage, 21, :rising), noted(voyage, 21, :highest))
  expect rising.whereabouts == :out_of(:kavu) and rising.degrees.is_near(43.18, 0.01)
  expect highest.whereabouts == :out_of(:kavu) and highest.degrees.is_near(77.95, 1e-6)
}

type Watched { is_ember: Bool, passage: Passage, half_hours_south: u8 }
type Watches = List<Watched> where it.size <= 12

// With two stars and short runs, notes often repeat, and often differ by just a degree or an hour.
test "whatever she has read in her notes is still there, once, after any later watch" (
  watches: Watches,
) {
  var voyage = Voyage(), book = Notebook {}, read = List<(StarId, Text)>()
  voyage.steer(180.0)
  for watched in watches {
    voyage.hoist_sail()
    _ = voyage.advance(F64(watched.half_hours_south % 3) * 0.5 / 0.3)
    note = noted(voyage, if watched.is_ember { 24 } else { 21 }, watched.passage)
    book.add_note(note)
    line = (note.star, words.observation(note))
    if read.find(line) is some(at) { _ = read.remove(at) }
    read.push(line)
    expect book.notes.map(kept => (kept.star, words.observation(kept))) == read
  }
}

type Step =
  | steer(u8)
  | sail(quarter_seconds: u8)
  | make_for_land
  | rest
  | watch(StarId, Passage)
  | turn_back

type Steps = List<Step> where it.size <= 12

// Lets up to 2 seconds pass, as one hurried frame may, and checks all that must hold afterward.
fn Voyage.checked_frame(edit self, seconds: F64) {
  before = copy self
  event = @advance(seconds)
  expect @hours >= before.hours

  // It makes 2.5 degrees an hour and the current 0.3, and it closes on a reef by one step at most.
  expect before.place.distance_to(@place) <= 2.8 * (@hours - before.hours) + 0.12
  expect Island.all.all(island => @place.distance_to(island.place()) > 1.49)
  if event is some(:seen(note)) {
    star = stars.star(note.star)
    fix = Fix {
      latitude: @place.latitude,
      longitude: @place.longitude,
      hours: @hours,
      heading: 0.0,
    }

    sight = fix.sight(star.declination, star.ascension)
    if note.passage == :rising {
      expect sight.altitude.is_near(0.0, 1e-6) and note.degrees.is_near(sight.bearing, 1e-6)
    } else {
      expect note.degrees.is_near(star.declination - fix.latitude, 1e-6)
      expect sight.altitude.is_near(90.0 - note.degrees.abs(), 1e-6)
    }
  }
}

test "on any voyage, the boat never jumps or grounds, and each note is true" (
  port: Island,
  steps: Steps,
) {
  var voyage = Voyage(port: port)
  for step in steps {
    match step {
      :steer(heading) => voyage.steer(1.41 * F64(heading))
      :sail(quarter_seconds) => {
        voyage.hoist_sail()
        for _ in 0..quarter_seconds / 8 { voyage.checked_frame(2.0) }
      }
      :make_for_land => voyage.steer(voyage.place.heading_to(islands.nearest(voyage.place).place()))
      :rest => voyage.rest()
      :watch(star, passage) => {
        voyage.watch(star, passage)
        while voyage.activity is :watching(_) { voyage.checked_frame(0.5) }
      }
      :turn_back => voyage.turn_back()
    }

    voyage.checked_frame(0.016)
  }

  expect json.try_decode<Voyage>(json.encode(voyage)) == voyage
}

// Along the equator at longitude 160, the current runs north.
test "a current carries the boat off her heading" {
  var voyage = Voyage { ..Voyage(), place: Place { latitude: 0.0, longitude: 158.0 } }
  voyage.steer(90.0)
  voyage.hoist_sail()
  _ = voyage.advance(1.0 / 0.3)
  expect voyage.hours.is_near(8.1, 1e-9)
  expect voyage.place.latitude.is_near(0.3, 0.01) and voyage.place.longitude.is_near(160.5, 0.02)
}
