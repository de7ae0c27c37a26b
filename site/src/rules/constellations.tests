pub fn chain(name: Name, ids: [StarId]) -> Constellation {
  Constellation {
    name,
    lines: List.filled_by(ids.size - 1, i => Line { from: ids[i], to: ids[i + 1] }),
  }
}

test "a name is trimmed, and has to be neither blank nor too long" {
  expect read_name("  the Heron\u{a0}") == "the Heron"
  expect read_name(" \t") is none
  expect read_name("é".repeat(32)) is not none and read_name("e".repeat(33)) is none
}

test "a closed figure lists each star once" {
  expect chain("Net", [9, 2, 5, 9]).members() == [2, 5, 9]
}

test "a star or a name can't be used twice until its constellation is forgotten" {
  var all = Constellations()
  all.add(chain("Heron", [1, 2, 3]))
  expect all.add(chain("Eel", [3, 4])) fails Refusal.star_taken
  expect all.add(chain("Heron", [4, 5])) fails Refusal.name_taken
  expect all.add(chain("Dot", [4])) fails Refusal.no_lines
  all.forget("Heron")
  all.add(chain("Heron", [3, 4]))
  expect all.holding(1) is none and all.holding(4) == chain("Heron", [3, 4])
  expect all.rename("Eel", "Ray") fails Refusal.forgotten
}

test "saved text that puts a star in two constellations isn't read" {
  var all = Constellations()
  all.add(chain("Heron", [1, 2]))
  all.add(chain("Eel", [3, 444]))
  expect json.try_decode<Constellations>(json.encode(all)) == all
  expect json.try_decode<Constellations>(json.encode(all).replace("444", "2")) is none
}

// Ways to type a name differently that leave it the same name to a reader.
table Respelling | from: Str | to: Str {
  doubled_space  | " "       | "  "
  unbroken_space | " "       | "\u{a0}"
  capital        | "t"       | "T"
  loose_accent   | "é"       | "e\u{301}"
  zero_width     | "r"       | "r\u{200b}"
  soft_hyphen    | "o"       | "\u{ad}o"
}

type Respellings = List<Respelling> where it.size <= 3

test "however a name is respelled, only its own constellation can have it" (changes: Respellings) {
  var typed: Text = "the Héron"
  for change in changes { typed = typed.replace(change.from, change.to) }
  name = read_name(typed) else panic("it's short enough")
  var all = Constellations()
  all.add(chain("the Héron", [1, 2]))
  all.add(chain("the Heron", [3, 4]))
  expect all.add(chain(name, [5, 6])) fails Refusal.name_taken
  expect all.rename("the Heron", name) fails Refusal.name_taken
  all.rename("the Héron", name)
  expect all.all == [chain(name, [1, 2]), chain("the Heron", [3, 4])]
}

test "a name has to show something" {
  unseen = ["", " ", "\u{a0}", "\u{ad}", "\u{200b}", "\u{200d}", "\u{2060}", "\u{3164}", "\u{fe0f}"]
  for first in unseen {
    for second in unseen { expect read_name("{first} {second}") is none }
  }

  for name in ["鷺", "✦", "👩\u{200d}🚀", "می\u{200c}رود"] { expect read_name(name) == name }
}

test "names that were saved alike are still read, and can be told apart" {
  var all = Constellations()
  all.add(chain("Heron", [1, 2]))
  all.add(chain("Eel", [3, 4]))
  var saved = json.decode<Constellations>(json.encode(all).replace("Eel", "heron"))
  saved.rename("heron", "heron")
  saved.rename("heron", "Eel")
  expect saved == all
}
