// The voyage that's under way.
import storage
import tab
import vectors { vec2 }
import ../paint/canoe { Pose }
import ../rules/angles
import ../rules/notebook { KnownStar, StarMoment }
import ../rules/runs { Run }
import ../rules/signs
import ../rules/stars { StarId }
import ../rules/voyage { Activity, Event, Voyage }
import ./saving { Messages }

const hurried_pace = 4.0
const storage_key = "voyage"

const messages = Messages {
  unreadable: "Your voyage couldn't be read, so you're back at Oruma.",
  overtaken: "Another tab saved first, so your unsaved sailing is lost.",
}

live saved = storage.slot(storage_key, Voyage(), on.outside_change: resume())
live keeper = saving.keeper(@saved, storage_key, messages, on.give_way: resume())

pub var voyage = at_rest(@saved.value)
pub var is_hurrying = false

// How many times this tab has tried to save the voyage.
pub live save_count = @keeper.set_count

// These two only shape the picture, which eases toward what the voyage says.
pub var pose = Pose { heading: @voyage.heading(), sail: 0.0 }
pub var drift = vec2(0.0, 0.0)

pub live sky = @voyage.sky()
pub live sighting = signs.sighting(@voyage.place)
pub live is_sailing = @voyage.activity == :sailing
pub live is_mooring = @voyage.activity == :mooring
pub live last_anchored = @voyage.last_anchored()

// The sail is down after a reload, and in every tab but the one that's sailing.
fn at_rest(take earlier: Voyage) -> Voyage {
  earlier.rest()
  earlier
}

fn resume() { @voyage = at_rest(@saved.value) }

// Another tab, or this one after a reload, goes on from where she left off. Only the tab that's
// under way saves, since any other may be behind it.
task hand_over {
  run while not tab.visible

  if @voyage.activity is :sailing | :watching(_) { save() }
}

fn save() { @keeper.set(@voyage) }

fn change(order: fn(edit Voyage)) {
  var next = copy @voyage
  order(edit next)
  @voyage = next
  save()
}

pub fn advance(seconds: F64, known: [KnownStar]) -> Event? {
  was_open_sea = @sighting is none
  (hour, activity) = (@voyage.hours.floor(), @voyage.activity)
  pace = if @is_hurrying and @is_sailing { hurried_pace } else { 1.0 }
  happened = @voyage.advance(pace * seconds, known)

  // Saving every frame would be wasteful, so it's done on the hour, and by `hand_over`.
  if @voyage.hours.floor() != hour or @voyage.activity != activity { save() }

  // Nobody should hurry past the first sign of land.
  if not @is_sailing or (was_open_sea and @sighting is not none) { @is_hurrying = false }
  ease_pose(seconds)
  happened
}

fn ease_pose(seconds: F64) {
  share = 1.0 - (-4.0 * seconds).exp()
  @pose.heading += share * angles.turn(@pose.heading, @voyage.heading())
  @pose.sail += share * ((if @is_sailing { 1.0 } else { 0.0 }) - @pose.sail)
  meters = seconds * @pose.sail * (if @is_hurrying { 14.0 } else { 5.0 })
  @drift += vec2(angles.sin(@pose.heading), angles.cos(@pose.heading)) * meters
}

pub fn steer(heading: F64) { change(it => it.steer(heading)) }

pub fn rest() { change(it => it.rest()) }

pub fn toggle_sail() {
  if @is_sailing { rest() } else { change(it => it.hoist_sail()) }
}

pub fn toggle_hurry() { @is_hurrying = @is_sailing and not @is_hurrying }

pub fn turn_back() { change(it => it.turn_back()) }

pub fn watch(star: StarId, moment: StarMoment) { change(it => it.watch(star, moment)) }

pub fn watch_path(run: Run) { change(it => it.watch_path(copy run)) }

pub fn stop_watching() {
  if @voyage.activity is :watching(_) { rest() }
}

pub fn start_over() {
  @voyage = Voyage()
  @keeper.start_over(@voyage)
}
