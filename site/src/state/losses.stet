// Tells the sailor when something of hers is lost, because it can't be read or was never saved.
import json { Json }
import storage
import tab
import widgets/toasts

// Shows `message` if the value can't be read. `saved` is the slot that's kept under `key`.
pub helper notice<T: Json + Copy + Owned>(saved: storage.slot<T>, key: Str, message: Str) {
  // A tab that had read the value before it was damaged still has it, and has lost nothing.
  live is_lost = saved.is_unreadable and saved.found is none
  live news = warning("{key}.lost", message, on.read: clear_damage(saved, key))

  task find_loss {
    run while @is_lost

    @news.raise()
  }

  // The mark and the damage are both removed, which works even when storage is full.
  pub fn dismiss() { @news.dismiss() }
}

// Makes every save to a slot. Left to itself, a slot whose save has failed hears no other tab, and
// once one has saved, it never saves a change again. Here it takes what that tab saved, in place of
// its own unsaved changes, and `message` tells her so.
pub helper saver<T: Json + Copy + Owned>(
  saved: storage.slot<T>,
  key: Str,
  message: Str,
  on.give_way,
) {
  // What storage held just after this tab last tried to save.
  var last_text: Text? = none
  live news = warning("{key}.overtaken", message)
  live other_tabs = storage.watch(key, on.outside_change: give_way())

  // A tab that was frozen missed what the others saved. One that's hidden may never be shown again.
  task catch_up {
    restart on tab.visible

    if tab.visible {
      saved.read_again()
      give_way()
    } else {
      try_again()
      await Window.wait_for(["pagehide"])
      try_again()
    }
  }

  pub fn change<R: Owned, E>(make_change: pure fn(edit T) -> R fails E) -> R fails E {
    try_again()
    answer = saved.change(make_change)
    @last_text = Storage.get(:local, key)
    answer
  }

  pub fn set(value: T) {
    saved.set(value)
    @last_text = Storage.get(:local, key)
  }

  pub fn dismiss() { @news.dismiss() }

  fn try_again() {
    give_way()
    if saved.has_failed { @last_text = settle(saved, key, saved.value) }
  }

  fn give_way() {
    if not saved.has_failed { return }
    text = Storage.get(:local, key) else return
    if text == @last_text { return }
    theirs = json.try_decode<T>(text) else return
    ours = json.encode(saved.value)
    if ours != @last_text and ours != text { @news.raise() }
    @last_text = settle(saved, key, theirs)
    on.give_way()
  }
}

// Saves what a slot that has failed is to go on with, and returns the text that's then in storage.
fn settle<T: Json + Copy + Owned>(saved: storage.slot<T>, key: Str, value: T) -> Text? {
  saved.set(value)
  Storage.get(:local, key)
}

// Once it's raised, `message` shows in every tab until she dismisses it. The next save leaves no
// trace of a loss, so the key `mark` has to say that she's still to be told.
helper warning(mark: Str, message: Str, on.read) {
  var is_due = is_marked(mark)
  live other_tabs = storage.watch(mark, on.outside_change: @is_due = is_marked(mark))

  task tell {
    run while @is_due

    set_mark(mark, true)
    _ = await toasts.show_with_button(message, "OK", kind: :warning, duration: 0s)
    dismiss()
  }

  pub fn raise() { @is_due = true }

  pub fn dismiss() {
    @is_due = false
    set_mark(mark, false)
    on.read()
  }
}

fn is_marked(mark: Str) -> Bool { Storage.get(:local, mark) is not none }

fn set_mark(mark: Str, is_set: Bool) {
  _ = Storage.set(:local, mark, if is_set { "yes" } else { none })
}

// This reads the text afresh, since another tab may have saved over the damage.
fn clear_damage<T: Json + Copy + Owned>(saved: storage.slot<T>, key: Str) {
  text = Storage.get(:local, key) else return
  if json.try_decode<T>(text) is not none { return }

  // This is where the slot itself puts text that it couldn't read.
  _ = Storage.set(:local, "{key}.unread", text)
  _ = Storage.set(:local, key, none)
  saved.set(saved.value)
}
