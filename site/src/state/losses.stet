// Tells the sailor that something of hers is lost. saving.stet decides when it is.
import storage
import widgets/toasts

// Once it's raised, `message` shows in every tab until she dismisses it. The next save leaves no
// trace of a loss, so the key `mark` has to say that she's still to be told.
pub helper warning(mark: Str, message: Str, on.dismiss) {
  var is_due = is_marked(mark)
  live other_tabs = storage.watch(mark, on.outside_change: @is_due = is_marked(mark))

  task tell {
    run while @is_due

    set_mark(mark, true)
    _ = await toasts.show_with_button(message, "OK", kind: :warning, duration: 0s)
    dismiss()
  }

  pub fn raise() { @is_due = true }

  // The mark is removed, which works even when storage is full.
  pub fn dismiss() {
    @is_due = false
    set_mark(mark, false)
    on.dismiss()
  }
}

fn is_marked(mark: Str) -> Bool { Storage.get(:local, mark) is not none }

fn set_mark(mark: Str, is_set: Bool) {
  _ = Storage.set(:local, mark, if is_set { "yes" } else { none })
}
