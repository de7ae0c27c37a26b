import test_tabs { css }
import ../navigator
import ../rules/constellations { Name }
import ../rules/notebook { Notebook }
import ../rules/stars { Star }
import ../sailor { at_sea, embark, shown, well_used_notebook }

test "a page names the star over its own island, wherever the boat is" with test_tabs {
  set_time_limit(3m)
  tab = embark(book: Notebook { ..well_used_notebook(), found: [:oruma, :kavu] })
  expect shown(tab, ".return button") == "the blazing gold star"
  tab.click("Kavu")
  expect shown(tab, ".return button") == "Ember of the Heron"
}

fn star_named(number: Str) -> Star {
  stars.catalog[number.to_int() else panic("{number} is faint")]
}

// Each bright star is named by its id, so that the page says exactly which one it means.
test "every page, read far out at sea, names stars that suit its own island" with test_tabs {
  set_time_limit(3m)
  var known = Notebook { found: Island.all }
  for id in 0..96 { known.name_star(id, Name.of("{id}")) }
  tab = embark(book: known, voyage: at_sea(-55.0, 10.0, 12.0, 0.0, port: :umbe))
  var legs_read = 0
  for from in Island.all {
    tab.click(css(".islands button", text: from.title))
    expect star_named(shown(tab, ".return button")).declination.is_near(from.latitude, 2.0)
    (legs, named) =
      (tab.texts(css(".leg")), tab.texts(css(".leg button")).map(name => star_named(name)))
    expect named.size == 2 * legs.size
    for i, title in tab.texts(css(".leg h3")) {
      to = Island.all.first_where(island => title == "To {island.title}") else panic("{title}?")
      course =
        navigator.course(from.latitude, to.latitude, to.longitude - from.anchorage().longitude)
      (order, bearing) = if course < 180.0 {
        ("Steer for", course)
      } else {
        ("Turn your stern to", course - 180.0)
      }

      expect legs[i].contains("{order} the rising of")
      expect navigator.rising(named[2 * i].declination, from.latitude).is_near(bearing, 3.5)
      expect named[2 * i + 1].declination.is_near(to.latitude, 2.0)
      legs_read += 1
    }
  }

  expect legs_read == 28
}
