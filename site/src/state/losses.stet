// Tells the sailor when something that she had saved can't be read.
import json { Json }
import storage
import widgets/toasts

// Shows `message` in every tab until she dismisses it. `saved` is the slot that's kept under `key`.
pub helper notice<T: Json + Copy + Owned>(saved: storage.slot<T>, key: Str, message: Str) {
  // A tab that had read the value before it was damaged still has it, and has lost nothing.
  live is_lost = saved.is_unreadable and saved.found is none

  // The next save replaces the damaged text, so a mark has to say that she's still to be told.
  live mark = "{key}.lost"
  var is_due = @is_lost or is_marked()
  live other_tabs = storage.watch(@mark, on.outside_change: @is_due = is_marked())

  fn is_marked() -> Bool { Storage.get(:local, @mark) is not none }

  task find_loss {
    run while @is_lost

    @is_due = true
  }

  task tell {
    run while @is_due

    _ = Storage.set(:local, @mark, "yes")
    _ = await toasts.show_with_button(message, "OK", kind: :warning, duration: 0s)
    dismiss()
  }

  // The mark and the damage are both removed, which works even when storage is full.
  pub fn dismiss() {
    @is_due = false
    _ = Storage.set(:local, @mark, none)
    text = Storage.get(:local, key) else return
    if json.try_decode<T>(text) is not none { return }

    // This is where the slot itself puts text that it couldn't read.
    _ = Storage.set(:local, "{key}.unread", text)
    _ = Storage.set(:local, key, none)
    saved.set(saved.value)
  }
}
