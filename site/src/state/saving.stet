// How the notebook and the voyage are saved, and what's done when that goes wrong.
import json { Json }
import storage
import tab
import ./losses

// What she's told if the saved text can't be read, and if another tab saves over unsaved changes.
pub data Messages { unreadable: Text, overtaken: Text }

// Makes every save to `slot`, which is kept under `key`. Its owner makes the slot, since the
// compiler guards what's already saved only where a slot's key is a constant.
//
// Left to itself, a slot whose save has failed hears no other tab, and once one has saved, it never
// saves a change again. Here it tries again, or else gives way to what the other tab saved.
pub helper keeper<T: Json + Copy + Owned>(
  slot: storage.slot<T>,
  key: Str,
  messages: Messages,
  on.give_way,
) {
  // How many times this tab has called `set`, whether or not there was room.
  pub var set_count = 0

  // What storage held just after this tab last tried to save. After a failure, it's the older text.
  var text_left: Text? = none

  live unreadable =
    losses.warning("{key}.lost", messages.unreadable, on.dismiss: clear_damage(slot, key))

  // A tab that had read the value before it was damaged still has it, and has lost nothing.
  task find_damage {
    run while slot.is_unreadable and slot.found is none

    @unreadable.raise()
  }

  live overtaken = losses.warning("{key}.overtaken", messages.overtaken)
  live other_tabs = storage.watch(key, on.outside_change: give_way_if_overtaken())

  // A tab that was frozen missed what the others saved. One that's hidden may never be shown again.
  task catch_up {
    restart on tab.visible

    if tab.visible {
      slot.read_again()
      give_way_if_overtaken()
    } else {
      retry_failed_save()
      await Window.wait_for(["pagehide"])
      retry_failed_save()
    }
  }

  pub fn change<R: Owned, E>(make_change: pure fn(edit T) -> R fails E) -> R fails E {
    retry_failed_save()
    answer = slot.change(make_change)
    @text_left = Storage.get(:local, key)
    answer
  }

  pub fn set(value: T) {
    slot.set(value)
    @text_left = Storage.get(:local, key)
    @set_count += 1
  }

  // The warnings end too, since all that they were about is erased.
  pub fn start_over(fresh: T) {
    set(fresh)
    @unreadable.dismiss()
    @overtaken.dismiss()
  }

  pub fn retry_failed_save() {
    give_way_if_overtaken()
    if slot.has_failed { @text_left = settle(slot, key, slot.value) }
  }

  // A tab is overtaken if its save failed, and storage is no longer as it left it. Text that's
  // missing or damaged is nothing to give way to.
  fn give_way_if_overtaken() {
    if not slot.has_failed { return }
    their_text = Storage.get(:local, key) else return
    if their_text == @text_left { return }
    theirs = json.try_decode<T>(their_text) else return

    // A save can fail with nothing new in it, and the other tab may have saved the very same thing.
    // Either way she has lost nothing, and isn't told that she has.
    our_text = json.encode(slot.value)
    had_unsaved_changes = our_text != @text_left
    if had_unsaved_changes and our_text != their_text { @overtaken.raise() }
    @text_left = settle(slot, key, theirs)
    on.give_way()
  }
}

// Saves what a slot that has failed is to go on with, and returns the text that's then in storage.
// This and `clear_damage` are outside the helper so that app.stet's claim can name them.
fn settle<T: Json + Copy + Owned>(slot: storage.slot<T>, key: Str, value: T) -> Text? {
  slot.set(value)
  Storage.get(:local, key)
}

// Removes damaged text, which works even when storage is full, so that she isn't told of it again.
// This reads it afresh, since another tab may have saved over the damage.
fn clear_damage<T: Json + Copy + Owned>(slot: storage.slot<T>, key: Str) {
  text = Storage.get(:local, key) else return
  if json.try_decode<T>(text) is not none { return }

  // This is where the slot itself puts text that it couldn't read.
  _ = Storage.set(:local, "{key}.unread", text)
  _ = Storage.set(:local, key, none)
  slot.set(slot.value)
}
