// The boat's true place and the time. The sailor is told neither, and has to read the sky.
import json { Json }
import ./angles
import ./globe { Place }
import ./islands { Island, reef_radius }
import ./notebook { KnownStar, Note, StarMoment, Whereabouts }
import ./runs { Run }
import ./sky { Sky }
import ./stars { StarId }
import ./steering

// These speeds are in degrees an hour.
pub const boat_speed = 2.5
const current_speed = 0.3

// How fast the voyage's hours go by in the player's seconds. A watch sets its own pace.
const resting_seconds_an_hour = 90.0
const sailing_hours_a_second = 0.3
const mooring_hours_a_second = 0.4

// With nothing to steer by, the bow swings this many degrees an hour, as far as the widest swing.
const swing_rate = 8.0
const widest_swing = 40.0

// How many degrees to starboard of the course the swell has put the bow.
pub type Swing = F64 where 0.0 <= it <= widest_swing

// A step this short can't jump a reef.
const longest_step_hours = 0.04

// A watch runs this many hours over, so that rounding can't leave a risen star under the horizon.
const watch_overrun = 1e-8

// The voyage begins at dusk, a little before the first guide stars rise.
const first_hour = 7.1
const facing_shore = 270.0

// A run is kept only in its current watch, so whatever ends that watch ends the whole run.
pub data Watch { star: StarId, moment: StarMoment, until: F64, run: Run? = none }
pub Watch is Json { moment as "passage" }

pub type Activity = resting | sailing | mooring | watching(Watch)
pub type Event = anchored(Island) | seen(Note)

// `port` is the island that was last reached. Until the boat `is_clear` of it, its reef is
// something to sail around and not a landfall. While she's mooring, `earlier_port` is the one
// that she came from.
pub type Voyage {
  pub readonly place: Place,
  pub readonly hours: F64,
  pub readonly course: F64 = facing_shore,
  pub readonly swing: Swing = 0.0,
  pub readonly port: Island,
  pub readonly activity: Activity = :resting,
  pub readonly hours_sailed: F64 = 0.0,
  is_clear: Bool = false,
  earlier_port: Island = islands.home,
}
  claim every pub method except [advance] { @last_anchored() == old @last_anchored() }

  // Working the sail and starting a watch move neither her course nor the bow.
  claim every pub method except [advance, steer, turn_back] {
    identical(@course, old @course) and identical(@swing, old @swing)
  }

// A voyage from before the swell has only a heading, which is then both her course and her bow.
pub Voyage is Json { course as "heading" }

pub fn Voyage.new(port: Island = islands.home, hours: F64 = first_hour) -> Voyage {
  Voyage { place: port.anchorage(), hours, port }
}

pub fn Voyage.sky(self) -> Sky { Sky(@place, @hours) }

// Neither the heading, the last port nor how she got here makes any difference to the sky.
pub proof fn only_place_and_time_make_the_sky(a: Voyage, b: Voyage) {
  require identical(a.place, b.place), identical(a.hours, b.hours)
  claim identical(a.sky(), b.sky())
}

// Where the bow points.
pub fn Voyage.heading(self) -> F64 { (@course + @swing).floor_mod(360.0) }

pub fn Voyage.is_at_anchor(self) -> Bool { @place == @port.anchorage() }

pub fn Voyage.last_anchored(self) -> Island {
  if @activity == :mooring { @earlier_port } else { @port }
}

// An order moves neither the boat nor the clock, and never interrupts a landfall.
spec fn is_only_an_order(before: Voyage, after: Voyage) -> Bool {
  identical(after, Voyage {
    ..before,
    course: after.course,
    swing: after.swing,
    activity: after.activity,
  }) and (after.activity == :mooring) == (before.activity == :mooring)
}

pub fn Voyage.steer(edit self, heading: F64) {
  claim is_only_an_order(old self, self)
  claim identical(@course, heading.floor_mod(360.0)) and @swing == 0.0

  @course = heading.floor_mod(360.0)
  @swing = 0.0
}

pub fn Voyage.hoist_sail(edit self) {
  claim is_only_an_order(old self, self)
  claim @activity is not :watching(_)

  @begin(:sailing)
}

pub fn Voyage.rest(edit self) {
  claim is_only_an_order(old self, self)
  claim @activity is not :watching(_)

  @begin(:resting)
}

// Lowers the sail and waits for a star. It does nothing if that can't be seen from here.
pub fn Voyage.watch(edit self, star: StarId, moment: StarMoment) {
  claim is_only_an_order(old self, self)
  claim if old @hours_until(star, moment) is not none { @run() is none }

  @wait_for(star, moment, none)
}

// Lowers the sail and begins a run. It does nothing if there's no star to wait for here.
pub fn Voyage.watch_path(edit self, take run: Run) {
  claim is_only_an_order(old self, self)
  claim if old @activity != :mooring and (old run).next_star(old self) is some(star) {
    @is_waiting_for(star) and @run() == old run
  } else {
    identical(self, old self)
  }

  if run.next_star(self) is some(star) { @wait_for(star, :rising, run) }
}

spec fn Voyage.is_waiting_for(self, star: StarId) -> Bool {
  @activity is :watching(watch) and watch.star == star and watch.moment == :rising
}

fn Voyage.wait_for(edit self, star: StarId, moment: StarMoment, take run: Run?) {
  wait = @hours_until(star, moment) else return
  @begin(:watching(Watch { star, moment, until: @hours + wait + watch_overrun, run }))
}

pub fn Voyage.run(self) -> Run? {
  if @activity is :watching(watch) { watch.run } else { none }
}

// Returns none if it never happens here, or if the sea or the daylight would hide it.
pub fn Voyage.hours_until(self, id: StarId, moment: StarMoment) -> F64? {
  star = stars.star(id)
  wait = match moment {
    :rising => try @sky().hours_until_rising(star)
    :highest => @sky().hours_until_highest(star)
  }

  if sky.north_of_overhead(star, @place.latitude).abs() >= 90.0 { return none }
  if star.magnitude > Sky(@place, @hours + wait).faintest_magnitude() { return none }
  wait
}

// Nothing interrupts mooring, or an island could be reached without earning its page.
fn Voyage.begin(edit self, activity: Activity) {
  if @activity != :mooring { @activity = activity }
}

// A sailor who's lost can always retrace her wake, which takes as long as sailing there would.
pub fn Voyage.turn_back(edit self) {
  claim @port == old @port and @activity is not :watching(_)
  claim if old @activity == :mooring {
    identical(self, old self)
  } else {
    identical(@place, @port.anchorage()) and @swing == 0.0
  }

  if @activity == :mooring { return }
  self = Voyage(port: @port, hours: @hours + @place.distance_to(@port.anchorage()) / boat_speed)
}

// Lets some seconds of the player's time pass. `known` has the stars that she has seen rise.
pub fn Voyage.advance(edit self, seconds: F64, known: [KnownStar]) -> Event? {
  // The boat holds still while she rests or watches.
  claim if old @activity is :resting | :watching(_) { identical(@place, old @place) }

  // Time changes her course only in a landfall, and with the sail down it leaves the bow alone.
  claim if old @activity == :mooring { @swing == 0.0 } else { identical(@course, old @course) }
  claim if old @activity is :resting | :watching(_) { identical(@swing, old @swing) }

  // The bow leaves her course only under sail with nothing to steer by.
  claim @swing == 0.0
    or identical(@swing, old @swing)
    or (old @activity == :sailing and steering.aid(self, known) is none)

  // After any sailing, the bow is on her course if she has something to steer by. The 0.3 is this
  // claim's own copy of the pace, so that a slip there can't empty it.
  claim if old @activity == :sailing
      and seconds * 0.3 > 0.0
      and steering.aid(self, known) is not none {
    @swing == 0.0
  }

  // Reaching another island starts a landfall, which ends only at its anchorage, and is then told.
  claim if @port != old @port { @activity == :mooring }
  claim (result is some(:anchored(_))) == (old @activity == :mooring and @activity != :mooring)
  claim if result is some(:anchored(island)) {
    island == old @port and identical(@place, island.anchorage())
  }

  // An island is where she last anchored from the end of its landfall to the end of the next.
  claim @last_anchored()
    == if result is some(:anchored(island)) { island } else { old @last_anchored() }

  // A note is of what she was watching for.
  claim if result is some(:seen(note)) {
    old @activity is :watching(watch) and note.star == watch.star and note.moment == watch.moment
  }

  // Time alone begins no watch and no run, so one that she has stopped makes no more notes.
  claim if old @activity is not :watching(_) { @activity is not :watching(_) }
  claim if old @run() is none { @run() is none }

  // A watch goes on until its note is made, and never ends with the sail up.
  claim if old @activity is :watching(_) {
    if result is some(:seen(_)) {
      @activity == :resting or @run() is not none
    } else {
      identical(@activity, old @activity)
    }
  }

  // A run goes straight on to its next star, and strikes off only the one that was noted.
  claim if result is some(:seen(note)) and old @run() is some(run) and @run() is some(rest) {
    identical(rest, run.without(note.star))
      and rest.next_star(self) is some(star)
      and @is_waiting_for(star)
  }

  // The harms would be a run that waits a day for what has just risen, or one that ends too soon.
  claim if result is some(:seen(note)) { not @is_waiting_for(note.star) }
  claim if result is some(:seen(note)) and old @run() is some(run) and @run() is none {
    (note.star == run.guide or @hours_until(run.guide, :rising) is none)
      and every id in run.unseen { id == note.star or @hours_until(id, :rising) is none }
  }

  // A note names the waters that it was made in, and at sea it has the helm's hours.
  claim if result is some(:seen(note)) {
    match note.whereabouts {
      :at(island) => island == @port and @place == island.anchorage() and note.hours_sailed is none
      :out_of(island) => island == @port
        and @place != island.anchorage()
        and identical(note.hours_sailed, some(@hours_sailed))
    }
  }

  match @activity {
    :resting => @hours += seconds / resting_seconds_an_hour
    :sailing => @sail(seconds * sailing_hours_a_second, known)
    :mooring => return @moor(seconds * mooring_hours_a_second)
    :watching(watch) => return @keep_watch(watch, seconds)
  }

  none
}

fn Voyage.sail(edit self, hours: F64, known: [KnownStar]) {
  var left = hours
  while left > 0.0 and @activity == :sailing {
    step = min(left, longest_step_hours)
    @sail_one_step(step)

    // This comes after the move, so that the bow agrees with what the helm says of the new place.
    @swing = if steering.aid(self, known) is none {
      min(@swing + swing_rate * step, widest_swing)
    } else {
      0.0
    }

    left -= longest_step_hours
  }
}

fn Voyage.sail_one_step(edit self, hours: F64) {
  @hours += hours
  @hours_sailed += hours
  next =
    @place.moved(@heading(), boat_speed * hours).moved(current_at(@place), current_speed * hours)
  island = islands.nearest(next)
  distance = next.distance_to(island.place())
  if distance >= reef_radius {
    @place = next
    if distance > 1.5 * reef_radius { @is_clear = true }
  } else if @is_clear {
    @earlier_port = @port
    @port = island
    @activity = :mooring
  } else {
    _ = @round_reef(@heading(), hours)
  }
}

// The bearing that the sea itself moves along.
fn current_at(place: Place) -> F64 { 2.0 * place.longitude + 3.0 * place.latitude + 40.0 }

fn Voyage.moor(edit self, hours: F64) -> Event? {
  @hours += hours
  before = @place
  if @round_reef(90.0, hours) {
    self = Voyage(port: @port, hours: @hours)
    return :anchored(@port)
  }

  @steer(before.heading_to(@place))
  none
}

// Follows the port's reef toward one side of the island, and returns whether it got there.
fn Voyage.round_reef(edit self, side: F64, hours: F64) -> Bool {
  from = @port.place().heading_to(@place)
  wanted = angles.turn(from, side)
  possible = (boat_speed * hours / reef_radius).to_degrees()
  @place = @port.place().moved(from + wanted.clamp(-possible, possible), reef_radius)
  wanted.abs() <= possible
}

// The hours race by, and slow down as the moment comes.
fn Voyage.keep_watch(edit self, watch: Watch, seconds: F64) -> Event? {
  pace = (1.5 * (watch.until - @hours)).clamp(0.3, 5.0)
  @hours = min(@hours + seconds * pace, watch.until)
  if @hours < watch.until { return none }
  @activity = :resting
  if watch.run is some(run) { @go_on(run.without(watch.star), watch.star) }
  :seen(@observe(watch))
}

// The next watch begins at the moment that the last one ends, so no star can slip up between them.
// A guide that has only just risen isn't waited for again.
fn Voyage.go_on(edit self, take run: Run, risen: StarId) {
  if run.next_star(self) is some(star) and star != risen { @wait_for(star, :rising, run) }
}

// A note records what the sky shows at this moment.
fn Voyage.observe(self, watch: Watch) -> Note {
  direction = @sky().direction_of(stars.star(watch.star))
  degrees = match watch.moment {
    :rising => sky.bearing_of(direction)
    :highest => angles.asin(direction.y)
  }

  note = Note { star: watch.star, moment: watch.moment, degrees, whereabouts: :at(@port) }
  if @is_at_anchor() { return note }
  Note { ..note, whereabouts: :out_of(@port), hours_sailed: @hours_sailed }
}
