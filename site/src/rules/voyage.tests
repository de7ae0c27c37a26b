import ../navigator { Fix }
import ../sailor { at_sea, every_leg, far_from_land, near_kavu, with_risings }
import ./directions { Leg }
import ./notebook { Notebook }
import ./signs
import ./steering { Aid }
import ./words

// Plays for up to five minutes, or until something happens.
fn Voyage.play(edit self) -> Event? {
  for _ in 0..3000 {
    if @advance(0.1, []) is some(event) { return event }
  }

  none
}

const seconds_an_hour = 1.0 / 0.3

fn knowing(ids: [StarId], is_in_constellation: Bool = false) -> List<KnownStar> {
  ids.map(id => KnownStar { id, is_in_constellation })
}

// She steers by the guide's rising, and hoists the sail this many hours after it.
fn set_out(leg: Leg, late: F64 = 0.0) -> Voyage {
  var voyage = Voyage(port: leg.from)
  voyage.watch(leg.path()[0].id, :rising)
  some(:seen(note)) = voyage.play() else panic("the guide never rose")
  voyage.hours += late
  voyage.steer(if leg.side == :ahead { note.degrees } else { note.degrees + 180.0 })
  voyage.hoist_sail()
  voyage
}

// Uses only what the sailor has: the leg's path, and then the signs of land.
fn follow(leg: Leg) -> Event? {
  var voyage = set_out(leg)
  known = knowing(leg.path().map(star => star.id))
  for _ in 0..200 {
    if voyage.advance(0.5, known) is some(event) { return event }
    if signs.sighting(voyage.place) is some(seen) and seen.island != leg.from {
      voyage.steer(seen.bearing)
    }
  }

  none
}

test "every leg of every page leads to its island, despite the currents" {
  for leg in every_leg {
    expect (leg.from, follow(leg)) == (leg.from, some(Event.anchored(leg.to)))
  }
}

test "a boat gets away from its anchorage on any heading, and never crosses the land" {
  var voyage = Voyage(port: each(Island.tessil, Island.vatiri, Island.kavu))
  voyage.steer(F64(each(0..24)) * 15.0)
  voyage.hoist_sail()
  for _ in 0..200 {
    expect voyage.advance(0.05, []) is none
    expect voyage.place.distance_to(voyage.port.place()) > reef_radius - 0.01
  }

  expect voyage.place.distance_to(voyage.port.place()) > 4.0
}

test "watching a star stops the boat, and notes where it passed" {
  var voyage = Voyage()
  voyage.hoist_sail()
  voyage.watch(34, :highest)
  some(:seen(note)) = voyage.play() else panic("nothing was seen")

  // Star 34 stands over latitude 32.09, and Oruma is at 22.
  expect note.degrees.is_near(10.09, 1e-6) and note.whereabouts == :at(:oruma)
  expect voyage.is_at_anchor() and voyage.activity == :resting
}

test "nobody waits for what can't be seen" (star: StarId, moment: StarMoment) {
  var voyage = Voyage()
  voyage.watch(star, moment)
  if voyage.activity is :watching(watch) {
    expect Sky(voyage.place, watch.until).shows(stars.star(star))
  } else {
    expect not stars.star(star).is_bright() or stars.star(star).declination.abs() >= 68.0
  }
}

test "no order interrupts a landfall" {
  var voyage = Voyage()
  voyage.hoist_sail()
  while voyage.activity == :sailing {
    voyage.steer(voyage.place.heading_to(Island.kavu.place()))
    _ = voyage.advance(0.5, [])
  }

  voyage.rest()
  voyage.hoist_sail()
  voyage.watch(17, :rising)
  voyage.watch_path(Run(directions.leg(:oruma, :kavu), []))
  voyage.turn_back()
  expect voyage.play() == Event.anchored(:kavu)
}

test "turning back takes the time that the distance needs" {
  var voyage = Voyage { ..Voyage(hours: 0.0), place: islands.home.anchorage().moved(180.0, 25.0) }
  voyage.turn_back()
  expect voyage.is_at_anchor() and voyage.hours.is_near(10.0, 1e-6)
}

fn noted(take voyage: Voyage, star: StarId, moment: StarMoment) -> Note {
  voyage.watch(star, moment)
  some(:seen(note)) = voyage.play() else panic("nothing was seen")
  note
}

// Star 21 passes over latitude 27.95.
test "a note names the island that it was made at, and has that island's sky" {
  for island in Island.all {
    note = noted(Voyage(port: island), 21, :highest)
    expect note.whereabouts == :at(island) and note.degrees.is_near(27.95 - island.latitude, 1e-6)
  }
}

// acos(sin 27.95 / cos 50) is 43.18.
test "a note that's made at sea names the last port, but has the boat's own sky" {
  voyage = Voyage { ..Voyage(port: :kavu), place: Place { latitude: -50.0, longitude: 40.0 } }
  (rising, highest) = (noted(voyage, 21, :rising), noted(voyage, 21, :highest))
  expect rising.whereabouts == :out_of(:kavu) and rising.degrees.is_near(43.18, 0.01)
  expect highest.whereabouts == :out_of(:kavu) and highest.degrees.is_near(77.95, 1e-6)
}

type Watched { is_ember: Bool, moment: StarMoment, half_hours_south: u8 }
type Watches = List<Watched> where it.size <= 12

// With two stars and short runs, notes often repeat, and often differ by just a degree or an hour.
test "whatever she has read in her notes is still there, once, after any later watch" (
  watches: Watches,
) {
  var voyage = Voyage(), book = Notebook {}, read = List<(StarId, Text)>()
  voyage.steer(180.0)
  for watched in watches {
    voyage.hoist_sail()
    _ = voyage.advance(F64(watched.half_hours_south % 3) * 0.5 / 0.3, [])
    note = noted(voyage, if watched.is_ember { 24 } else { 21 }, watched.moment)
    book.add_note(note)
    line = (note.star, words.observation(note))
    if read.find(line) is some(at) { _ = read.remove(at) }
    read.push(line)
    expect book.notes.map(kept => (kept.star, words.observation(kept))) == read
  }
}

type Step =
  | steer(u8)
  | sail(quarter_seconds: u8)
  | make_for_land
  | rest
  | watch(StarId, StarMoment)
  | turn_back

type Steps = List<Step> where it.size <= 12

// Lets up to 2 seconds pass, as one hurried frame may, and checks all that must hold afterward.
fn Voyage.checked_frame(edit self, seconds: F64, known: [KnownStar]) {
  before = copy self
  event = @advance(seconds, known)
  expect @hours >= before.hours
  if before.activity == :sailing {
    (was_off, off) =
      (angles.turn(before.course, before.heading()), angles.turn(before.course, @heading()))
    expect -1e-9 <= off <= min(was_off + 8.0 * (@hours - before.hours), 40.0) + 1e-9
    expect (off > 1e-9) == (steering.aid(self, known) is none)
  } else if before.activity != :mooring {
    expect @heading() == before.heading()
  }

  // It makes 2.5 degrees an hour and the current 0.3, and it closes on a reef by one step at most.
  expect before.place.distance_to(@place) <= 2.8 * (@hours - before.hours) + 0.12
  expect Island.all.all(island => @place.distance_to(island.place()) > 1.49)
  if event is some(:seen(note)) {
    star = stars.star(note.star)
    fix = Fix {
      latitude: @place.latitude,
      longitude: @place.longitude,
      hours: @hours,
      heading: 0.0,
    }

    sight = fix.sight(star.declination, star.ascension)
    if note.moment == :rising {
      expect sight.altitude.is_near(0.0, 1e-6) and note.degrees.is_near(sight.bearing, 1e-6)
    } else {
      expect note.degrees.is_near(star.declination - fix.latitude, 1e-6)
      expect sight.altitude.is_near(90.0 - note.degrees.abs(), 1e-6)
    }
  }
}

test "on any voyage, the boat never jumps or grounds, the bow keeps its rules, and each note is true" (
  port: Island,
  steps: Steps,
  learned: u8,
) {
  known = knowing(stars.catalog[..learned].map(star => star.id))
  var voyage = Voyage(port: port)
  for step in steps {
    match step {
      :steer(heading) => voyage.steer(1.41 * F64(heading))
      :sail(quarter_seconds) => {
        voyage.hoist_sail()
        for _ in 0..quarter_seconds / 8 { voyage.checked_frame(2.0, known) }
      }
      :make_for_land => voyage.steer(voyage.place.heading_to(islands.nearest(voyage.place).place()))
      :rest => voyage.rest()
      :watch(star, moment) => {
        voyage.watch(star, moment)
        while voyage.activity is :watching(_) { voyage.checked_frame(0.5, known) }
      }
      :turn_back => voyage.turn_back()
    }

    voyage.checked_frame(0.016, known)
  }

  expect json.try_decode<Voyage>(json.encode(voyage)) == voyage
}

// Along the equator at longitude 160, the current runs north. Star 10 has just risen ahead.
test "a current carries the boat off her heading" {
  var voyage = at_sea(0.0, 158.0, 3.8, 0.0)
  voyage.steer(90.0)
  voyage.hoist_sail()
  _ = voyage.advance(seconds_an_hour, knowing([10]))
  expect voyage.hours.is_near(4.8, 1e-9)
  expect voyage.place.latitude.is_near(0.3, 0.01) and voyage.place.longitude.is_near(160.5, 0.02)
}

// Whether the leg's island gives any sign in 20 hours, with no hand on the helm.
fn sights_land(leg: Leg, known: [KnownStar], late: F64 = 0.0, frame: F64 = 0.5) -> Bool {
  var voyage = set_out(leg, late: late)
  while voyage.hours_sailed < 20.0 and voyage.activity == :sailing {
    _ = voyage.advance(frame, known)
    if signs.sighting(voyage.place)?.island == leg.to { return true }
  }

  false
}

test "on all 28 legs, the path brings her to the cloud if she leaves within an hour of the guide" {
  set_time_limit(3m)
  everything = stars.catalog[..96].map(star => star.id)
  for leg in every_leg {
    path = leg.path().map(star => star.id)
    for quarters in -4..=4 {
      is_sighted = sights_land(leg, knowing(path), late: F64(quarters) / 4.0)
      expect (leg.from, leg.to, quarters, is_sighted) == (leg.from, leg.to, quarters, true)
    }

    // Knowing more does her no harm, and nor does a fast screen.
    expect sights_land(leg, knowing(path, is_in_constellation: true))
    expect sights_land(leg, knowing(everything)) and sights_land(leg, knowing(path), frame: 0.016)
  }
}

test "the guide alone doesn't find Ilune, but its path does" {
  leg = directions.leg(:kavu, :ilune)
  expect not sights_land(leg, knowing([3]))
    and sights_land(leg, knowing([3, 52, 27, 17, 7, 70, 55]))
}

// Each change in what she steers by, with the hours sailed and how far off the bow had been.
fn log_to_kavu(known: [KnownStar]) -> List<(Aid?, F64, Int)> {
  var voyage = set_out(directions.leg(:oruma, :kavu)), log = List<(Aid?, F64, Int)>(), off = 0.0
  while voyage.hours_sailed < 10.0 {
    aid = steering.aid(voyage, known)
    if log.is_empty() or log[log.size - 1].0 != aid {
      log.push((aid, voyage.hours_sailed, words.whole(off)))
    }

    if aid is not none { expect words.whole(voyage.heading()) == 127 }
    off = angles.turn(voyage.course, voyage.heading())
    _ = voyage.advance(0.016, known)
  }

  log
}

// The hours are good to a tenth.
test "bound for Kavu, she steers by each star in turn, and then by the sign of land" {
  log = log_to_kavu(with_risings([4, 18, 25, 46]).known_stars())
  expect log.map(((aid, _, off)) => (aid, off)) == [
    (some(:star(4)), 0), (none, 0), (some(:star(18)), 32),
    (some(:star(25)), 0), (some(:star(46)), 0), (some(:sign_of_land), 0),
  ]
  for i, hours in [0.0, 2.0, 6.0, 7.2, 7.7, 9.4] { expect log[i].1.is_near(hours, 0.1) }
  (aid, hours, _) = log_to_kavu(knowing([4], is_in_constellation: true))[1]
  expect aid is none and hours.is_near(4.3, 0.1)
}

// Frames come 60 or 2 to a second, and hurrying makes each four times as long.
test "the swell swings the bow 8 degrees an hour up to 40, at any pace, and the boat follows it" {
  frames_an_hour = each(200, 50, 7, 1)
  var voyage = far_from_land()
  voyage.hoist_sail()
  for bow in [98.0, 106.0, 114.0, 122.0, 130.0, 130.0, 130.0] {
    (from, before) = (copy voyage.place, voyage.heading())
    for _ in 0..frames_an_hour {
      _ = voyage.advance(seconds_an_hour / F64(frames_an_hour), [])
    }

    expect voyage.heading().is_near(bow, 1e-6) and voyage.course == 90.0
    reckoned = from.moved((before + bow) / 2.0, 2.5).moved(current_at(from), 0.3)
    expect voyage.place.distance_to(reckoned) < 0.05
  }
}

// Ember rises ahead at about hour 24.5.
test "with the sail down the bow stays put, and it comes back to the course as she hoists it" {
  var voyage = at_sea(-40.0, 20.0, 22.0, 90.0)
  known = knowing([24])
  voyage.hoist_sail()
  _ = voyage.advance(seconds_an_hour, known)
  voyage.watch(24, :rising)
  for _ in 0..2 {
    _ = voyage.advance(60.0, known)
    expect voyage.heading().is_near(98.0, 1e-6)
  }

  voyage.hoist_sail()
  _ = voyage.advance(0.016, known)
  expect voyage.heading() == 90.0
}

test "turning back and anchoring each end her course, and the swing from it" {
  var voyage = Voyage { ..near_kavu(), swing: 40.0 }
  if each("turns back", "anchors") == "turns back" {
    voyage.turn_back()
  } else {
    voyage.hoist_sail()
    expect voyage.play() == Event.anchored(:kavu)
  }

  expect (voyage.course, voyage.heading()) == (270.0, 270.0)
}
