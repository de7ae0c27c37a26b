// All that the sailor knows. It refers to stars by their ids, and words them only when it's read.
import json { Json }
import ./constellations { Constellation, Constellations, Name }
import ./islands { Island }
import ./stars { StarId }
import ./words

// The two moments at which a star is worth watching.
pub type StarMoment = rising | highest
pub StarMoment is Json

pub type Whereabouts = at(Island) | out_of(Island)
pub Whereabouts is Json

// For a rising, `degrees` is the bearing. Otherwise it's how far north of overhead the star passed.
// Only a note that's made at sea has `hours_sailed`, and one from an older notebook may not.
pub data Note {
  star: StarId,
  moment: StarMoment,
  degrees: F64,
  whereabouts: Whereabouts,
  hours_sailed: F64? = none,
}

// What's already saved calls a note's moment its "passage".
pub Note is Json { moment as "passage" }

pub data Notebook {
  constellations: Constellations = Constellations(),
  given_names: Map<StarId, Name> = Map(),
  notes: List<Note> = [],
  found: List<Island> = [islands.home],
}

pub Notebook is Json

// Returns whether this earned a new page.
pub fn Notebook.add_island(edit self, island: Island) -> Bool {
  claim result == not old @found.has(island)
  claim if result { @found == old @found + [island] } else { @found == old @found }
  claim identical(self, Notebook { ..old self, found: @found })

  if @found.has(island) { return false }
  @found.push(island)
  true
}

pub fn Notebook.with_island(self, island: Island) -> Notebook {
  claim result.found == if @found.has(island) { @found } else { @found + [island] }
  claim identical(result, Notebook { ..self, found: result.found })

  var added = copy self
  _ = added.add_island(island)
  added
}

pub fn Notebook.has_every_island(self) -> Bool { Island.all.all(island => @found.has(island)) }

pub fn Notebook.add_note(edit self, note: Note) {
  claim @latest_note(note.star, note.moment) is some(latest) and identical(latest, note)
  claim identical(self, Notebook { ..old self, notes: @notes })

  // A note is lost only to one of the same star that reads exactly like it.
  claim every earlier in old @notes {
    (earlier.star == note.star and words.observation(earlier) == words.observation(note))
      or any kept in @notes { identical(kept, earlier) }
  }

  wording = words.observation(note)
  @notes.retain(earlier => earlier.star != note.star or words.observation(earlier) != wording)
  @notes.push(note)
}

// Risings run along the horizon from north to south, and peaks start with the most nearly overhead.
pub fn Notebook.notes_of(self, moment: StarMoment) -> List<Note> {
  @notes.filter(note => note.moment == moment).sorted_by(note => note.degrees.abs())
}

pub fn Notebook.latest_note(self, star: StarId, moment: StarMoment) -> Note? {
  @notes.last_where(note => note.star == star and note.moment == moment)
}

// A star is known once she has seen it rise, and she can then steer by it. These are just their
// ids, from brightest to faintest.
pub fn Notebook.known_star_ids(self) -> List<StarId> {
  claim every star: StarId {
    result.has(star) == any note in @notes { note.star == star and note.moment == :rising }
  }

  var ids = List<StarId>()
  for note in @notes {
    if note.moment == :rising and not ids.has(note.star) { ids.push(note.star) }
  }

  ids.sorted()
}

// A known star's id, and the one other thing that steering needs to know of it.
pub data KnownStar { id: StarId, is_in_constellation: Bool }

pub fn Notebook.known_stars(self) -> List<KnownStar> {
  claim every star: StarId {
    result.any(known => known.id == star)
      == any note in @notes { note.star == star and note.moment == :rising }
  }

  claim every known in result {
    known.is_in_constellation == any each in @constellations.all { each.has(known.id) }
  }

  @known_star_ids()
    .map(id => KnownStar { id, is_in_constellation: @constellations.holding(id) is not none })
}

pub fn Notebook.name_star(edit self, star: StarId, name: Name?) {
  claim @given_names.get(star) == name
  claim every other: StarId {
    other == star or @given_names.get(other) == (old @given_names).get(other)
  }

  claim identical(self, Notebook { ..old self, given_names: @given_names })

  if name is some(given) { @given_names[star] = given } else { @given_names.swap_remove(star) }
}

// What a star is called, wherever it's mentioned.
pub fn Notebook.star_name(self, star: StarId) -> Text {
  claim every each in @constellations.all {
    if each.has(star) { result.ends_with(" of {each.name}") }
  }

  given = @given_names.get(star)
  if @constellations.holding(star) is some(constellation) {
    return "{given else rank_in(constellation, star)} of {constellation.name}"
  }

  given else description(star)
}

fn rank_in(constellation: Constellation, star: StarId) -> Text {
  brighter = constellation.members().count(other => other < star)
  "the {ordinal(brighter + 1)} star"
}

const first_ordinals = [
  "first", "second", "third", "fourth", "fifth", "sixth", "seventh", "eighth", "ninth",
]

fn ordinal(number: Int) -> Text {
  first_ordinals.get(number - 1) else "{number}{ordinal_ending(number / 10 % 10, number % 10)}"
}

table ordinal_ending(tens: Int, ones: Int) -> Str {
  1 | _ => "th"
  _ | 1 => "st"
  _ | 2 => "nd"
  _ | 3 => "rd"
  _ | _ => "th"
}

// The bright stars of each color take these in turn, from the brightest down. A sailor learns them
// by heart, so a test pins them.
const epithets = [
  "blazing", "dazzling", "brilliant", "fierce", "proud", "bold", "keen", "clear",
  "steady", "lively", "merry", "watchful", "faithful", "patient", "solemn", "calm",
  "gentle", "quiet", "mild", "soft", "kindly", "humble", "modest", "shy",
  "sleepy", "wistful", "secret", "small", "frail", "timid", "weary",
]

// The bright stars come first in the catalog, so this list goes by their ids.
const bright_descriptions: List<Text> = stars.catalog.filter(star => star.is_bright()).map(star => {
  brighter = stars.catalog[..star.id].count(other => other.tint == star.tint)
  "the {epithets[brighter]} {star.tint.name} star"
})

pub fn description(id: StarId) -> Text {
  bright_descriptions.get(id) else "a faint {stars.star(id).tint.name} star"
}

pub proof fn renaming_reaches_every_star(
  before: Notebook,
  renamed: Constellation,
  to: Name,
  star: StarId,
) {
  require before.constellations.all.has(renamed) and renamed.has(star)
  claim if after_renaming(before, renamed.name, to) is some(after) {
    after.star_name(star).ends_with(" of {to}")
  }
}

// The harm would be a page that now sends her after the wrong star.
pub proof fn renaming_leaves_other_stars_alone(
  before: Notebook,
  renamed: Constellation,
  to: Name,
  star: StarId,
) {
  require before.constellations.all.has(renamed) and not renamed.has(star)
  claim if after_renaming(before, renamed.name, to) is some(after) {
    after.star_name(star) == before.star_name(star)
  }
}

fn after_renaming(take notebook: Notebook, from: Str, to: Name) -> Notebook? {
  notebook.constellations.rename(from, to) catch _ { return none }
  notebook
}
