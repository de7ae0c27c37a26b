// Tells the sailor when something that she had saved can't be read.
import json { Json }
import storage
import widgets/toasts

// Shows `message` in every tab until she dismisses it. `saved` is the slot that's kept under `key`.
pub helper notice<T: Json + Copy + Owned>(saved: storage.slot<T>, key: Str, message: Str) {
  // A tab that had read the value before it was damaged still has it, and has lost nothing.
  live is_lost = saved.is_unreadable and saved.found is none
  var is_due = @is_lost or is_marked(key)
  live other_tabs = storage.watch(mark_for(key), on.outside_change: @is_due = is_marked(key))

  task find_loss {
    run while @is_lost

    @is_due = true
  }

  task tell {
    run while @is_due

    set_mark(key, true)
    _ = await toasts.show_with_button(message, "OK", kind: :warning, duration: 0s)
    dismiss()
  }

  // The mark and the damage are both removed, which works even when storage is full.
  pub fn dismiss() {
    @is_due = false
    set_mark(key, false)
    clear_damage(saved, key)
  }
}

// The next save replaces the damaged text, so a mark has to say that she's still to be told.
fn mark_for(key: Str) -> Text { "{key}.lost" }

fn is_marked(key: Str) -> Bool { Storage.get(:local, mark_for(key)) is not none }

fn set_mark(key: Str, is_set: Bool) {
  _ = Storage.set(:local, mark_for(key), if is_set { "yes" } else { none })
}

// This reads the text afresh, since another tab may have saved over the damage.
fn clear_damage<T: Json + Copy + Owned>(saved: storage.slot<T>, key: Str) {
  text = Storage.get(:local, key) else return
  if json.try_decode<T>(text) is not none { return }

  // This is where the slot itself puts text that it couldn't read.
  _ = Storage.set(:local, "{key}.unread", text)
  _ = Storage.set(:local, key, none)
  saved.set(saved.value)
}
