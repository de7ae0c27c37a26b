// What becomes of a name that she's typing, when something else happens meanwhile.
import json
import test_tabs { BrowserTab, becomes_true, css, wait }
import ../rules/notebook { Notebook }
import ../sailor {
  about_to_anchor, embark, move_boat, near_kavu, path_button, put_sketch, saved_notebook, shown,
  type_on, well_used_notebook,
}

with test_tabs

test "a landfall leaves her the constellation's name that she's typing, and then turns the page" {
  set_time_limit(3m)
  known = Notebook { ..well_used_notebook(), found: [:oruma, :kavu] }
  tab = embark(book: known, voyage: near_kavu())
  for order in ["Constellations", "Hoist sail", "Rename the Heron"] { tab.click(order) }
  tab.type("New name", "the Great")
  wait(15s)
  expect tab.is_visible("At anchor off Kavu") and tab.value("New name") == "the Great"
  type_on(tab, " swan")
  tab.press("enter")
  wait(1s)
  expect saved_notebook(tab).constellations.all[0].name == "the Great swan"
  expect tab.is_visible("At anchor off Kavu") and shown(tab, "#heading") == "Bow west (270°)"
  expect shown(tab, ".island-page h2") == "Kavu"
}

test "a new island is announced only once she's done with a star's name, and is hers meanwhile" {
  set_time_limit(5m)
  tab = embark(voyage: near_kavu())
  for order in ["the fierce amber star", "Hoist sail", "Name this star"] { tab.click(order) }
  tab.type("Star's name", "Old")
  wait(15s)
  expect tab.is_visible("At anchor off Kavu") and not tab.is_visible("You have found Kavu")
  ending = each("keeps it", "cancels it", "reloads")
  match ending {
    "keeps it" => {
      type_on(tab, "er swan")
      expect tab.count(css("dialog")) == 0 and shown(tab, ".island-page h2") == "Oruma"
      tab.press("enter")
    }
    "cancels it" => tab.press("escape")
    else => tab.reload()
  }

  wait(3s)
  name = saved_notebook(tab).given_names.get(24) else "no name"
  expect name == if ending == "keeps it" { "Older swan" } else { "no name" }
  if ending != "reloads" {
    expect tab.is_visible("You have found Kavu")
    tab.click("Read its directions")
  }

  expect shown(tab, ".island-page h2") == "Kavu" and shown(tab, "#found") == "2 of 12 islands"
}

type Form = rename | star | sketch
type Interruption = landfall | run | other_tab | small_window

// Opens a form, with a star's card open too, and gives it the keyboard.
fn begin_typing(tab: BrowserTab, form: Form) {
  match form {
    :rename => for order in ["Constellations", "Rename the Heron"] { tab.click(order) }
    :star => tab.click("Name this star")
    :sketch => tab.click("Its name")
  }

  tab.type(css("input:focus"), "x")
}

fn tab_for(form: Form) -> BrowserTab {
  tab = embark(book: well_used_notebook(), voyage: near_kavu(), window: (800, 600))
  if form == :sketch { put_sketch(tab, [79, 56, 83]) }
  tab.click("Ember of the Heron")
  tab
}

test "whatever happens as she types any name, each letter goes into it, and none is an order" {
  set_time_limit(8m)
  (form, interruption) = (Form.all[each(0..3)], Interruption.all[each(0..4)])
  tab = tab_for(form)
  if interruption == :run { tab.click(path_button(2)) }
  begin_typing(tab, form)
  match interruption {
    :landfall => move_boat(tab, about_to_anchor())
    :run => tab.set_reduced_motion(true)
    :other_tab => {
      var theirs = well_used_notebook()
      theirs.constellations.rename("the Heron", "the Eel")
      tab.store(:local, "notebook", json.encode(theirs))
    }
    :small_window => tab.resize(360, 640)
  }

  // Each of these letters would be an order, if it reached the boat.
  var typed = "x"
  for letter in "s d".chars {
    wait(500ms)
    type_on(tab, "{letter}")
    typed.push_char(letter)
    expect tab.value(css("input:focus")) == typed
  }

  tab.press("enter")
  wait(500ms)
  expect json.encode(saved_notebook(tab)).contains(typed)
  expect tab.is_visible("You have found Kavu") == (interruption == :landfall)
  expect shown(tab, "#heading")
    == if interruption == :landfall { "Bow west (270°)" } else { "Bow east (90°)" }
}

test "the news comes once she leaves a name, and waits for a question about her sketch" {
  set_time_limit(5m)
  (form, way) = each((Form.rename, "clicks"), (:star, "taps"), (:sketch, "cancels"))
  tab = tab_for(form)
  begin_typing(tab, form)
  move_boat(tab, about_to_anchor())
  expect becomes_true(2s, () => tab.is_visible("At anchor off Kavu"))
  match way {
    "clicks" => tab.click("Star notes")
    "taps" => tab.tap("Star notes")
    else => {
      for answer in ["Go on drawing", "Throw it away"] {
        expect tab.value(css("input:focus")) == "x"
        tab.press("escape")
        wait(1s)
        tab.click(answer)
      }
    }
  }

  wait(2s)
  tab.click("Read its directions")
  expect shown(tab, ".island-page h2") == "Kavu"
}

test "a landfall that waited for a name isn't announced once she has started over" {
  set_time_limit(3m)
  tab = tab_for(:star)
  begin_typing(tab, :star)
  move_boat(tab, about_to_anchor())
  expect becomes_true(2s, () => tab.is_visible("At anchor off Kavu"))
  sailor.erase_everything(embark())
  tab.press("escape")
  wait(1s)
  expect tab.is_visible("At anchor off Oruma") and not tab.is_visible("You have found Kavu")
}
