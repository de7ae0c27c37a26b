// The sailor's own constellations. This is the only place where their names are kept.
import json { Json }
import unicode
import ./stars { StarId }

// A longer name wouldn't fit among the stars.
pub const longest_name = 32

pub type Name = Text where 1 <= it.char_count() <= longest_name

pub fn read_name(typed: Str) -> Name? {
  if as_read(typed).is_empty() { none } else { Name.of(unicode.trim(typed)) }
}

// What a reader takes from a name, whatever its capitals, its spacing and its invisible marks.
fn as_read(name: Str) -> Text {
  var visible = ""
  for character in name.chars {
    if not unicode.is_default_ignorable(character) { visible.push_char(character) }
  }

  unicode.name_key(unicode.words(visible).join(" "))
}

pub data Line { from: StarId, to: StarId } where from != to
pub Line is Json

pub fn Line.touches(self, star: StarId) -> Bool { @from == star or @to == star }

pub data Constellation { key name: Name, lines: List<Line> }
pub Constellation is Json

pub fn Constellation.has(self, star: StarId) -> Bool {
  claim result == any line in @lines { line.from == star or line.to == star }

  @lines.any(line => line.touches(star))
}

// Each of its stars once, from brightest to faintest.
pub fn Constellation.members(self) -> List<StarId> {
  claim every star: StarId { result.has(star) == @has(star) }
  claim every i in 1..result.size { result[i - 1] < result[i] }

  var found = List<StarId>()
  for line in @lines {
    invariant every j in 0..found.size {
      every i in 0..j { found[i] != found[j] }
    }

    if not found.has(line.from) { found.push(line.from) }
    if not found.has(line.to) { found.push(line.to) }
  }

  found.sorted()
}

fn Constellation.meets(self, other: Constellation) -> Bool {
  other.lines.any(line => @has(line.from) or @has(line.to))
}

fn Constellation.reads_like(self, name: Str) -> Bool {
  claim if @name == name { result }

  as_read(@name) == as_read(name)
}

pub type Refusal = no_lines | star_taken | name_taken | forgotten

pub type Constellations { pub readonly all: List<Constellation> }
  // No star is in two constellations, and no two have the same name. Names that only read alike
  // are refused as they're given, since an older notebook that has some must still open.
  // allow(slow-guard): they're drawn by hand, so there are never many.
  claim every i, a in @all {
    every j, b in @all { i == j or (a.name != b.name and not a.meets(b)) }
  }

pub Constellations is Json

pub fn Constellations.new() -> Constellations { Constellations { all: [] } }

pub fn Constellations.add(edit self, added: Constellation) {
  spec is_new = every other in old @all {
    not other.meets(added) and not other.reads_like(added.name)
  }

  claim succeeds == (is_new and not added.lines.is_empty())
  claim if fails { identical(self, old self) } else { @all == old @all + [added] }

  if added.lines.is_empty() { fail Refusal.no_lines }
  if @all.any(other => other.meets(added)) { fail Refusal.star_taken }
  if @all.any(other => other.reads_like(added.name)) { fail Refusal.name_taken }
  @all.push(added)
}

pub fn Constellations.rename(edit self, from: Str, to: Name) {
  spec is_free = to == from
    or every other in old @all { other.name == from or not other.reads_like(to) }
  claim succeeds == (is_free and any each in old @all { each.name == from })
  claim if fails { identical(self, old self) }

  // Every constellation keeps its lines, and only the one that was asked for has the new name.
  claim @all.size == old @all.size
  claim every i, before in old @all { @all[i].lines == before.lines }
  claim every i, before in old @all {
    if succeeds and before.name == from { @all[i].name == to } else { @all[i].name == before.name }
  }

  at = @all.find_where(each => each.name == from) else fail Refusal.forgotten
  if to != from and @all.any(other => other.name != from and other.reads_like(to)) {
    fail Refusal.name_taken
  }

  @all[at].name = to
}

pub fn Constellations.forget(edit self, name: Str) {
  claim every each in @all { each.name != name }
  claim every each in old @all { each.name == name or @all.has(each) }
  claim every each in @all { (old @all).has(each) }

  if @all.find_where(each => each.name == name) is some(at) { _ = @all.remove(at) }
}

pub fn Constellations.holding(self, star: StarId) -> Constellation? {
  claim every each in @all {
    if each.has(star) { result == each }
  }

  claim if result is some(found) { found.has(star) and @all.has(found) }

  @all.first_where(each => each.has(star))
}
