// The voyage that's under way.
import vectors { vec2 }
import ../paint/canoe { Pose }
import ../rules/angles
import ../rules/notebook { Passage }
import ../rules/signs
import ../rules/stars { StarId }
import ../rules/voyage { Event, Voyage }

const hurried_pace = 4.0

pub var voyage = Voyage()
pub var is_hurrying = false

// These two only shape the picture, which eases toward what the voyage says.
pub var pose = Pose { heading: @voyage.heading, sail: 0.0 }
pub var drift = vec2(0.0, 0.0)

pub live sky = @voyage.sky()
pub live sighting = signs.sighting(@voyage.place)
pub live is_sailing = @voyage.activity == :sailing
pub live is_mooring = @voyage.activity == :mooring

pub fn advance(seconds: F64) -> Event? {
  was_open_sea = @sighting is none
  happened = @voyage.advance(if @is_hurrying { hurried_pace * seconds } else { seconds })

  // Nobody should hurry past the first sign of land.
  if not @is_sailing or (was_open_sea and @sighting is not none) { @is_hurrying = false }
  ease_pose(seconds)
  happened
}

fn ease_pose(seconds: F64) {
  share = 1.0 - (-4.0 * seconds).exp()
  @pose.heading += share * angles.turn(@pose.heading, @voyage.heading)
  @pose.sail += share * ((if @is_sailing { 1.0 } else { 0.0 }) - @pose.sail)
  meters = seconds * @pose.sail * (if @is_hurrying { 14.0 } else { 5.0 })
  @drift += vec2(angles.sin(@pose.heading), angles.cos(@pose.heading)) * meters
}

pub fn steer(heading: F64) { @voyage.steer(heading) }

pub fn rest() { @voyage.rest() }

pub fn toggle_sail() {
  if @is_sailing { @voyage.rest() } else { @voyage.hoist_sail() }
}

pub fn toggle_hurry() { @is_hurrying = @is_sailing and not @is_hurrying }

pub fn turn_back() { @voyage.turn_back() }

pub fn watch(star: StarId, passage: Passage) { @voyage.watch(star, passage) }

pub fn stop_watching() {
  if @voyage.activity is :watching(_) { @voyage.rest() }
}
