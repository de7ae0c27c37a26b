// Puts angles, times and signs of land into a sailor's words.
import ./angles
import ./globe
import ./islands { Island }
import ./signs { Sighting }
import ./sky { Sky }
import ./voyage { Voyage }

const compass_points = [
  "north", "north-northeast", "northeast", "east-northeast",
  "east", "east-southeast", "southeast", "south-southeast",
  "south", "south-southwest", "southwest", "west-southwest",
  "west", "west-northwest", "northwest", "north-northwest",
]

pub fn whole(number: F64) -> Int { number.round().to_int_clamped() }

pub fn compass(bearing: F64) -> Text { compass_points[whole(bearing / 22.5).floor_mod(16)] }

pub fn bearing(degrees: F64) -> Text { "{compass(degrees)} ({whole(degrees).floor_mod(360)}°)" }

pub fn from_the_bow(heading: F64, toward: F64) -> Text {
  side = if angles.turn(heading, toward) < 0.0 { "port" } else { "starboard" }
  match whole(angles.gap(heading, toward)) {
    0..=4 => "dead ahead"
    5..=60 => "off the {side} bow"
    61..=140 => "to {side}"
    else => "astern"
  }
}

pub fn time_of_day(now: Sky) -> Str {
  height = sky.altitude_of(now.sun())
  is_climbing = now.sun().x > 0.0
  if height < -18.0 { return "night" }
  if height < 4.0 {
    return if is_climbing { "dawn" } else { "dusk" }
  }

  if is_climbing { "morning" } else { "afternoon" }
}

pub fn date(voyage: Voyage) -> Text {
  "Day {whole((voyage.hours / 24.0).floor() + 1.0)}, {time_of_day(voyage.sky())}"
}

pub fn situation(voyage: Voyage) -> Text {
  match voyage.activity {
    :mooring => "Rounding the reef"
    :watching(_) => "Watching the sky"
    _ if voyage.place.latitude.abs() > globe.ice_latitude - 0.1 => "At the edge of the ice"
    :sailing => "Under sail"
    :resting if voyage.is_at_anchor() => "At anchor off {voyage.port.title}"
    :resting => "Resting at sea"
  }
}

// An island has no name until it's been found.
pub fn lookout(seen: Sighting, heading: F64, found: [Island]) -> Text {
  direction = from_the_bow(heading, seen.bearing)
  match seen.sign {
    :land if found.has(seen.island) => "{seen.island.title} lies {direction}."
    :land => "Land, {direction}!"
    :birds => "Terns are flying home, {direction}."
    :cloud => "A cloud stands still, {direction}."
  }
}
