import test_tabs { BrowserTab }
import ../navigator { Fix }
import ./easel { background, hold_still, still_view }

with test_tabs

// How much the Arch's brightest band outshines the bare sky that's just inside the ring.
fn shine(tab: BrowserTab, fix: Fix, eastward: F64) -> Int {
  (band, bare) = (fix.over_equator(eastward, 2.14), fix.over_equator(eastward, 1.62))
  background(tab, fix.pixel(band)) - background(tab, fix.pixel(bare))
}

// It's an hour and a half after sunset, so the Arch is still lit in the west.
test "the Arch leans south from northern waters, and north from southern ones" {
  set_time_limit(3m)
  first = Fix { latitude: 20.0, longitude: 130.0, hours: 23.8, heading: 270.0 }
  fixes = [20.0, 35.0, -15.0].map(latitude => Fix { ..first, latitude })
  tab = still_view(first)
  for fix in fixes {
    hold_still(tab, fix)
    for other in fixes {
      for eastward in [-30.5, -45.5] {
        expect (shine(tab, other, eastward) > 100) == (other == fix)
      }
    }
  }
}

// At the first fix, the sun is 25 degrees short of midnight. At the others, it's 25 past.
test "the planet's shadow crosses the Arch from east to west during the night" {
  set_time_limit(3m)
  first = Fix { latitude: 40.0, longitude: 347.0, hours: 12.0, heading: 180.0 }
  tab = still_view(first)
  for (fix, shadow) in [
    (first, 25.5),
    (Fix { ..first, hours: 15.4 }, -25.5),
    (Fix { ..first, longitude: 97.0, hours: 8.0 }, -25.5),
  ] {
    hold_still(tab, fix)
    (shaded, lit) = (fix.over_equator(shadow, 2.14), fix.over_equator(-shadow, 2.14))
    expect background(tab, fix.pixel(lit)) > background(tab, fix.pixel(shaded)) + 120
  }
}

// The River bends farthest south at declination -58 and ascension 180.
test "the River turns and tilts with the stars" {
  set_time_limit(3m)
  first = Fix { latitude: -18.0, longitude: 0.0, hours: 12.0, heading: 180.0 }
  fixes = [first, Fix { ..first, latitude: 6.0, longitude: 345.0, hours: 13.0 }]
  tab = still_view(first)
  bends = fixes.map(fix => fix.pixel(fix.sight(-58.0, 180.0)))
  before = bends.map(at => background(tab, at))
  hold_still(tab, fixes[1])
  expect background(tab, bends[0]) < before[0] - 60 and background(tab, bends[1]) > before[1] + 60

  // Half a year later, the stars have turned halfway around by the same time of night.
  hold_still(tab, Fix { ..first, hours: 984.0 })
  expect background(tab, bends[0]) < before[0] - 60
}
