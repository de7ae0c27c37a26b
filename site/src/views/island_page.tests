import test_tabs { becomes_true, css, wait }
import ../navigator
import ../rules/constellations { Constellation, Line, Name }
import ../rules/directions
import ../rules/notebook { Note, Notebook }
import ../rules/stars { Star, StarId }
import ../sailor { at_sea, embark, keep_as, saved_notebook, shown, well_used_notebook }

test "a page names the star over its own island, wherever the boat is" with test_tabs {
  set_time_limit(3m)
  tab = embark(book: Notebook { ..well_used_notebook(), found: [:oruma, :kavu] })
  expect shown(tab, ".return button") == "the blazing gold star"
  tab.click("Kavu")
  expect shown(tab, ".return button") == "Ember of the Heron"
}

fn star_named(number: Str) -> Star {
  stars.catalog[number.to_int() else panic("{number} is faint")]
}

// Each bright star is named by its id, so that the page says exactly which one it means.
test "every page, read far out at sea, names stars that suit its own island" with test_tabs {
  set_time_limit(3m)
  var known = Notebook { found: Island.all }
  for id in 0..96 { known.name_star(id, Name.of("{id}")) }
  tab = embark(book: known, voyage: at_sea(-55.0, 10.0, 12.0, 0.0, port: :umbe))
  var legs_read = 0
  for from in Island.all {
    tab.click(css(".islands button", text: from.title))
    expect star_named(shown(tab, ".return button")).declination.is_near(from.latitude, 2.0)
    (legs, named) =
      (tab.texts(css(".leg")), tab.texts(css(".leg > p button")).map(name => star_named(name)))
    expect named.size == 2 * legs.size
    for i, title in tab.texts(css(".leg h3")) {
      to = Island.all.first_where(island => title == "To {island.title}") else panic("{title}?")
      course =
        navigator.course(from.latitude, to.latitude, to.longitude - from.anchorage().longitude)
      (order, bearing) = if course < 180.0 {
        ("Steer for", course)
      } else {
        ("Turn your stern to", course - 180.0)
      }

      expect legs[i].contains("{order} the rising of")
      expect navigator.rising(named[2 * i].declination, from.latitude).is_near(bearing, 3.5)
      expect named[2 * i + 1].declination.is_near(to.latitude, 2.0)
      path = tab.texts(css(".leg:nth-of-type({i + 1}) .path-star button"))
      expect path.map(name => star_named(name)) == directions.leg(from, to).path()
      expect legs[i].contains("and leave as it rises.") and legs[i].contains("Watch this path rise")
      legs_read += 1
    }
  }

  expect legs_read == 28
}

test "a first visit's paths have no two stars alike, and show only what she has seen rise"
    with test_tabs {
  set_time_limit(3m)
  tab = embark()
  tab.set_reduced_motion(true)

  // Each path is followed by the star over its island, and star 17 also passes over Oruma.
  ids: List<StarId> = [17, 7, 53, 70, 55, 41, 34, 4, 18, 25, 46, 24, 17]
  names = tab.texts(css(".island-page .star-link"))
  expect names == ids.map(id => Notebook {}.star_name(id)) and Set.of(names).size == 12
  expect tab.texts(css(".path-star small")) == List.filled(10, "not yet seen")
  tab.click("the brilliant green star")
  for order in ["Watch it peak", "Watch it rise"] {
    expect shown(tab, ".seen") == ""
    tab.click(order)
    wait(500ms)
  }

  expect shown(tab, ".sky-card li").starts_with("Rose southeast (132°) at Oruma.")
  expect shown(tab, ".seen button") == names[8] and shown(tab, ".seen small") == "seen to rise"
  expect tab.count(css("small", text: "not yet seen")) == 9
}

test "a path uses her names, and counts a rising that she saw anywhere" with test_tabs {
  set_time_limit(3m)
  var known = well_used_notebook()
  known.name_star(25, "Spark")
  known.constellations.add(Constellation { name: "the Eel", lines: [Line { from: 18, to: 25 }] })
  known.add_note(Note { star: 25, moment: :rising, degrees: 126.0, whereabouts: :out_of(:kavu) })
  tab = embark(book: known)
  expect shown(tab, ".seen button") == "the first star of the Heron | Spark of the Eel"
  tab.click("the first star of the Eel")
  expect shown(tab, ".sky-card h3") == "The first star of the Eel"
}

test "a long name wraps, and leaves room to show that its star was seen" with test_tabs {
  set_time_limit(3m)
  var known = well_used_notebook()
  known.constellations.rename("the Heron", "the Heron Who Waits for the Tide")
  tab = embark(book: known)
  for width in [1280, 320] {
    tab.resize(width, 800)
    mark = tab.bounding_box(css(".seen small"))
    expect mark.x + mark.width <= F64(width)
      and not mark.overlaps(tab.bounding_box(css(".seen button")))
  }
}

// The path to Kavu is stars 4, 18, 25 and 46.
test "of two stars with one name, a tap finds the one that the path means" with test_tabs {
  set_time_limit(3m)
  tab = embark()
  for star in ["the brilliant white star", "the brilliant green star"] {
    for order in [star, "Name this star"] { tab.click(order) }
    keep_as(tab, "Twin")
  }

  tab.click("Close")
  tab.click(css(".leg li button", text: "Twin"))
  tab.click("Watch it rise")
  expect becomes_true(8s, () => shown(tab, ".sky-card li") == "Rose southeast (132°) at Oruma.")
  expect saved_notebook(tab).notes.map(note => note.star) == [18]
  expect tab.texts(css(".leg:nth-of-type(2) .path-star button"))[..2] == ["Twin", "Twin"]
  expect tab.texts(css(".leg:nth-of-type(2) small"))[..2] == ["not yet seen", "seen to rise"]
}
