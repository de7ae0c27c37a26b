// Puts angles, times and signs of land into a sailor's words.
import ./angles
import ./constellations { Refusal, longest_name }
import ./directions { Leg }
import ./globe
import ./islands { Island }
import ./notebook { Note, Notebook }
import ./signs { Sighting }
import ./sky { Sky }
import ./stars { Star }
import ./steering { Aid }
import ./voyage { Voyage }

const compass_points = [
  "north", "north-northeast", "northeast", "east-northeast",
  "east", "east-southeast", "southeast", "south-southeast",
  "south", "south-southwest", "southwest", "west-southwest",
  "west", "west-northwest", "northwest", "north-northwest",
]

pub fn whole(number: F64) -> Int { number.round().to_int_clamped() }

pub fn compass(bearing: F64) -> Text { compass_points[whole(bearing / 22.5).floor_mod(16)] }

pub fn bearing(degrees: F64) -> Text { "{compass(degrees)} ({whole(degrees).floor_mod(360)}°)" }

pub fn from_the_bow(heading: F64, toward: F64) -> Text {
  side = if angles.turn(heading, toward) < 0.0 { "port" } else { "starboard" }
  match whole(angles.gap(heading, toward)) {
    0..=4 => "dead ahead"
    5..=60 => "off the {side} bow"
    61..=140 => "to {side}"
    else => "astern"
  }
}

pub fn time_of_day(now: Sky) -> Str {
  height = sky.altitude_of(now.sun())
  is_climbing = now.sun().x > 0.0
  if height < -18.0 { return "Night" }
  if height < 4.0 {
    return if is_climbing { "Dawn" } else { "Dusk" }
  }

  if is_climbing { "Morning" } else { "Afternoon" }
}

pub fn situation(voyage: Voyage) -> Text {
  match voyage.activity {
    :mooring => "Rounding the reef"
    :watching(_) => "Watching the sky"
    _ if voyage.place.latitude.abs() > globe.ice_latitude - 0.1 => "At the edge of the ice"
    :sailing => "Under sail"
    :resting if voyage.is_at_anchor() => "At anchor off {voyage.port.title}"
    :resting => "Resting at sea"
  }
}

pub fn steering_by(aid: Aid?, book: Notebook) -> Text {
  match aid {
    some(:star(id)) => "Steering by {book.star_name(id)}"
    some(:sign_of_land) => "Steering by the sign of land"
    none => "Nothing to steer by"
  }
}

// An island has no name until it's been found.
pub fn lookout(seen: Sighting, heading: F64, found: [Island]) -> Text {
  direction = from_the_bow(heading, seen.bearing)
  match seen.sign {
    :land if found.has(seen.island) => "{seen.island.title} lies {direction}."
    :land => "Land, {direction}!"
    :birds => "Terns are flying home, {direction}."
    :cloud => "A cloud stands still, {direction}."
  }
}

pub fn observation(note: Note) -> Text {
  waters = match note.whereabouts {
    :at(island) => "at {island.title}"
    :out_of(island) if note.hours_sailed is some(sailed) =>
      "at sea, {hours(sailed)} out of {island.title}"
    :out_of(island) => "at sea out of {island.title}"
  }

  side = if note.degrees > 0.0 { "north" } else { "south" }
  match note.moment {
    :rising => "Rose {bearing(note.degrees)} {waters}."
    :highest if note.degrees.abs() <= sky.overhead_tolerance => "Passed straight overhead {waters}."
    :highest => "Passed {whole(note.degrees.abs())}° {side} of overhead {waters}."
  }
}

pub fn standing(now: Sky, star: Star) -> Text {
  direction = now.direction_of(star)
  height = sky.altitude_of(direction)
  rises_here = now.hours_until_rising(star) is not none
  if height <= -0.5 or (height < 0.0 and not rises_here) { return "Below the horizon" }
  if star.magnitude > now.faintest_magnitude() { return "Hidden by daylight" }
  if height >= 90.0 - sky.overhead_tolerance { return "Straight overhead" }
  point = compass(sky.bearing_of(direction))
  if height >= 3.0 { return "{whole(height)}° high in the {point}" }
  if not rises_here { return "Low in the {point}" }
  if direction.x > 0.0 { "Rising in the {point}" } else { "Setting in the {point}" }
}

// Why a star's rising or its peak can't be watched, if it can't.
pub fn hindrance(voyage: Voyage, star: Star) -> Str? {
  has_peak = voyage.hours_until(star.id, :highest) is not none
  if sky.rising_bearing(star, voyage.place.latitude) is none {
    is_up = voyage.sky().direction_of(star).z > 0.0
    return if is_up { "In these waters it never sets." } else { "In these waters it never rises." }
  }

  if has_peak and voyage.hours_until(star.id, :rising) is not none { return none }
  "Daylight hides part of its path."
}

pub table refusal(reason: Refusal) -> Str {
  :no_lines   => "Join at least two stars first."
  :star_taken => "A star can be in only one constellation."
  :name_taken => "Another constellation has that name."
  :forgotten  => "That constellation is no longer in your notebook."
}

pub const name_advice: Text = "A name needs 1 to {longest_name} characters."

pub fn hours(count: F64) -> Text { whole(count).with_noun("hour", "hours") }

pub fn course(leg: Leg) -> Text {
  "Hold {compass(leg.heading)} for about {hours(leg.hours())}."
}
