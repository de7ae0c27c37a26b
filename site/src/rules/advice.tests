import ../sailor { at_sea, with_risings }
import ./runs { Run }

fn advised(voyage: Voyage, book: Notebook, chosen: StarId? = none) -> Advice? {
  next(voyage, book, book.known_stars(), chosen)
}

fn watch_rise(edit voyage: Voyage, edit book: Notebook, star: StarId) {
  voyage.watch(star, :rising)
  some(:seen(note)) = voyage.advance(100.0, []) else panic("it rises")
  book.add_note(note)
}

test "advice leads from the first star, along its path, to the open sea, and then stops" {
  var voyage = Voyage(), book = Notebook {}
  expect advised(voyage, book) == Advice.pick_guide
  expect advised(voyage, book, chosen: 500) == Advice.pick_guide
  for star in [4, 18, 25, 46] {
    expect advised(voyage, book, chosen: star) == Advice.watch_star
    watch_rise(edit voyage, edit book, star)
    expected: Advice = if star == 46 { :await_guide } else { :learn_path }
    expect advised(voyage, book, chosen: star) == expected and advised(voyage, book) == expected
  }

  watch_rise(edit voyage, edit book, 4)
  expect advised(voyage, book, chosen: 4) == Advice.steer
  voyage.steer(126.5)
  expect advised(voyage, book) == Advice.hoist
  voyage.hoist_sail()
  for (seconds, expected) in [
    (5.0, Advice.keep_lookout),
    (5.0, :adrift),
    (11.0, :keep_lookout),
    (7.0, :close_in),
  ] {
    _ = voyage.advance(seconds, book.known_stars())
    expect advised(voyage, book) == expected
  }

  _ = book.add_island(:kavu)
  expect advised(voyage, book) is none
  expect advised(Voyage(port: :kavu), book) == Advice.join
  expect advised(Voyage(port: :wend), Notebook { found: islands.Island.all }) == Advice.go_home
}

test "during a run she's told to wait, and as it ends, to steer" {
  var voyage = Voyage(), book = Notebook {}
  voyage.watch_path(Run(directions.leg(:oruma, :kavu), []))
  for star in [4, 18, 25, 46, 4] {
    expect advised(voyage, book, chosen: star) == Advice.await_run
    some(:seen(note)) = voyage.advance(100.0, []) else panic("it rises")
    book.add_note(note)
  }

  expect advised(voyage, book, chosen: 4) == Advice.steer
}

// At rest, an hour takes 90 seconds.
test "she isn't told to hoist the sail before she knows the path, or once the guide's hour is past" {
  var voyage = Voyage(), book = with_risings([18, 25])
  watch_rise(edit voyage, edit book, 4)
  voyage.steer(126.5)
  expect advised(voyage, book) == Advice.learn_path
  book = with_risings([17, 4, 18, 25, 46])
  _ = voyage.advance(89.0, [])
  expect advised(voyage, book) == Advice.hoist
  expect advised(voyage, book, chosen: 17) == Advice.learn_path
  _ = voyage.advance(2.0, [])
  expect advised(voyage, book) == Advice.await_guide
}

test "a sailor who has missed the land isn't told to hold her course" {
  var voyage = Voyage()
  voyage.steer(180.0)
  voyage.hoist_sail()
  _ = voyage.advance(80.0, [])
  expect advised(voyage, Notebook {}) == Advice.adrift_astray
  voyage.rest()
  expect advised(voyage, Notebook {}) == Advice.astray
}

// Kavu's cloud is due north of the second place.
test "however many islands she has found, she's told when she sails with nothing to steer by" {
  book = Notebook { found: islands.Island.all[..each(1, 2, 12)] }
  (latitude, expected) = each((-50.0, Advice.adrift), (-8.0, Advice.adrift_by_land))
  var voyage = at_sea(latitude, 27.0, 30.0, 180.0, port: :tessil)
  expect advised(voyage, book) != expected
  voyage.hoist_sail()
  expect advised(voyage, book) == expected
}
