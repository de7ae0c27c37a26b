pub fn chain(name: Name, ids: [StarId]) -> Constellation {
  Constellation {
    name,
    lines: List.filled_by(ids.size - 1, i => Line { from: ids[i], to: ids[i + 1] }),
  }
}

test "a name is trimmed, and has to be neither blank nor too long" {
  expect read_name("  the Heron\u{a0}") == "the Heron"
  expect read_name(" \t") is none
  expect read_name("é".repeat(32)) is not none and read_name("e".repeat(33)) is none
}

test "a closed figure lists each star once" {
  expect chain("Net", [9, 2, 5, 9]).members() == [2, 5, 9]
}

test "a star or a name can't be used twice until its constellation is forgotten" {
  var all = Constellations()
  all.add(chain("Heron", [1, 2, 3]))
  expect all.add(chain("Eel", [3, 4])) fails Refusal.star_taken
  expect all.add(chain("Heron", [4, 5])) fails Refusal.name_taken
  expect all.add(chain("Dot", [4])) fails Refusal.no_lines
  all.forget("Heron")
  all.add(chain("Heron", [3, 4]))
  expect all.holding(1) is none and all.holding(4) == chain("Heron", [3, 4])
  expect all.rename("Eel", "Ray") fails Refusal.forgotten
}

test "saved text that puts a star in two constellations isn't read" {
  var all = Constellations()
  all.add(chain("Heron", [1, 2]))
  all.add(chain("Eel", [3, 444]))
  expect json.try_decode<Constellations>(json.encode(all)) == all
  expect json.try_decode<Constellations>(json.encode(all).replace("444", "2")) is none
}
