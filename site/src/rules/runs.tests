import json
import ../navigator { Fix }
import ../sailor { at_sea, every_leg }
import ./notebook { Note }
import ./words

data Risen { note: Note, hours: F64 }

// Plays a run to its end, in frames of so many seconds.
fn play(edit voyage: Voyage, leg: Leg, seen: [StarId] = [], frame: F64 = 0.5) -> List<Risen> {
  var log = List<Risen>()
  voyage.watch_path(Run(leg, seen))
  while voyage.activity is :watching(_) {
    if voyage.advance(frame, []) is some(:seen(note)) {
      log.push(Risen { note, hours: voyage.hours })
    }
  }

  log
}

fn timetable(log: [Risen]) -> List<Text> {
  log.map(each => "{each.note.star} at {each.hours.to_fixed(1)}")
}

fn wording(log: [Risen]) -> List<Text> { log.map(each => words.observation(each.note)) }

// A fast screen, a slow one, and reduced motion.
const frames = [0.016, 0.5, 100.0]

test "on a first visit, a run notes each star of the path to Kavu, and ends as the guide rises again" {
  for frame in frames {
    var voyage = Voyage()
    log = play(edit voyage, directions.leg(:oruma, :kavu), frame: frame)
    expect timetable(log) == ["4 at 8.8", "18 at 16.2", "25 at 17.7", "46 at 18.2", "4 at 32.8"]
    expect wording(log) == [127, 132, 130, 125, 127].map(it => "Rose southeast ({it}°) at Oruma.")
    expect voyage == Voyage(hours: log[4].hours)
  }
}

test "a run doesn't wait another day for a guide that was the last to come up" {
  (seen, expected): (List<StarId>, List<Text>) = each(
    ([], ["18 at 16.2", "25 at 17.7", "46 at 18.2", "4 at 32.8"]),
    ([4, 18, 25, 46], ["4 at 32.8"]),
  )

  var voyage = Voyage(hours: 10.0)
  expect timetable(play(edit voyage, directions.leg(:oruma, :kavu), seen: seen)) == expected
}

test "a run passes over the stars that she saw rise at another island" {
  var voyage = Voyage(port: :kavu, hours: 30.0)
  log = play(edit voyage, directions.leg(:kavu, :oruma), seen: [4, 18, 25, 46])
  expect timetable(log) == ["13 at 42.0", "4 at 54.0"]
  expect wording(log) == ["Rose southeast (131°) at Kavu.", "Rose east-southeast (124°) at Kavu."]
}

test "two stars that rise three minutes apart are both noted, however slow the frames are" {
  for frame in frames {
    var voyage = Voyage(port: :ashai, hours: 40.0)
    log = play(edit voyage, directions.leg(:ashai, :wend), frame: frame)
    expect log.map(each => each.note.star) == [1, 84, 85, 42, 71, 6, 93, 1]
    expect timetable(log)[3..5] == ["42 at 56.6", "71 at 56.7"] and timetable(log)[7] == "1 at 72.5"
  }
}

// A star rises only within 90 degrees, less its declination, of the equator. On the path to Kavu,
// that's 56.5 for the guide, 52.1 for star 18, 53.6 for 25 and 57.9 for 46.
test "far from its island, a run leaves out the stars that never rise there" {
  (latitude, expected): (F64, List<StarId>) = each((55.0, [4, 46]), (57.0, [46]), (-60.0, []))
  var voyage = at_sea(latitude, 0.0, 7.1, 90.0)
  log = play(edit voyage, directions.leg(:oruma, :kavu))
  expect Set.of(log.map(each => each.note.star)) == Set.of(expected)
  for text in wording(log) { expect text.ends_with("at sea, 0 hours out of Oruma.") }
}

// The next hour at which the navigator has this star come up, found by halving.
fn next_rising(fix: Fix, id: StarId) -> F64? {
  star = stars.star(id)
  if fix.latitude.abs() + star.declination.abs() >= 90.0 { return none }

  // It climbs from its lowest to its peak, half a day later.
  peak = (star.ascension - fix.longitude) / 15.0
  var below = peak - 12.0, above = peak
  for _ in 0..50 {
    hours = (below + above) / 2.0
    is_up = Fix { ..fix, hours }.sight(star.declination, star.ascension).altitude > 0.0
    if is_up { above = hours } else { below = hours }
  }

  fix.hours + (above - fix.hours).floor_mod(24.0)
}

// A run's whole timetable, drawn up before it begins: each unseen star that rises here, soonest
// first, and then the guide, unless that was the last to come up.
fn planned(fix: Fix, path: [StarId], seen: [StarId]) -> List<(StarId, F64)> {
  var plan = List<(StarId, F64)>()
  for id in path {
    if not seen.has(id) and next_rising(fix, id) is some(hours) { plan.push((id, hours)) }
  }

  plan.sort_by(each => each.1)
  (last, hours) = plan.last() else (path[0], fix.hours)
  if plan.is_empty() or last != path[0] {
    if next_rising(Fix { ..fix, hours }, path[0]) is some(end) { plan.push((path[0], end)) }
  }

  plan
}

// Checks a run against the navigator's plan. Each bit of `learned` is a star that she has seen.
fn check_run(start: Voyage, leg: Leg, learned: u8, frame: F64) {
  path = leg.path().map(star => star.id)
  seen = List.filled_by(path.size, i => i).filter(i => (learned >> i) & 1 == 1).map(i => path[i])
  place = start.place
  fix = Fix {
    latitude: place.latitude,
    longitude: place.longitude,
    hours: start.hours,
    heading: 0.0,
  }

  plan = planned(fix, path, seen)
  var voyage = copy start
  log = play(edit voyage, leg, seen: seen, frame: frame)
  expect log.map(each => each.note.star) == plan.map(each => each.0)
  for i, risen in log {
    expect risen.hours.is_near(plan[i].1, 1e-5) and risen.note.moment == :rising
    star = stars.star(risen.note.star)
    expect risen.note.degrees.is_near(navigator.rising(star.declination, fix.latitude), 1e-4)
  }

  expect (voyage.place, voyage.course, voyage.heading()) == (place, start.course, start.heading())
  expect voyage.activity == if plan.is_empty() { start.activity } else { :resting }
}

test "on all 28 legs, at any hour, a run keeps to the navigator's timetable" (
  minutes: u16,
  learned: u8,
) {
  set_time_limit(3m)
  for leg in every_leg {
    check_run(Voyage(port: leg.from, hours: F64(minutes) / 60.0), leg, learned, 100.0)
  }
}

test "so does one that's begun under sail, anywhere at sea" (
  leg: u8,
  north: i8,
  east: u8,
  minutes: u16,
  learned: u8,
) {
  set_time_limit(3m)
  var voyage = at_sea(0.54 * F64(north), 1.41 * F64(east), F64(minutes) / 60.0, 90.0)
  voyage.hoist_sail()
  _ = voyage.advance(1.0, [])
  if voyage.activity != :mooring { check_run(voyage, every_leg[leg % 28], learned, 0.5) }
}

test "whatever ends a watch ends its run, and another watch doesn't take the run up" {
  var voyage = Voyage()
  voyage.watch_path(Run(directions.leg(:oruma, :kavu), []))
  expect voyage.advance(100.0, []) is some(:seen(_)) and voyage.run() is not none
  expect json.try_decode<Voyage>(json.encode(voyage)) == voyage
  order = each("rest", "hoist", "turn back", "watch")
  match order {
    "rest" => voyage.rest()
    "hoist" => voyage.hoist_sail()
    "turn back" => voyage.turn_back()
    else => voyage.watch(18, :rising)
  }

  expect voyage.run() is none
  notes = List.filled_by(5, _ => voyage.advance(10.0, [])).count(event => event is not none)
  expect notes == if order == "watch" { 1 } else { 0 }
}
