// The constellation that's being drawn, if any. Each tab has its own, which outlasts a reload.
import storage
import widgets/toasts
import ../rules/constellations { Constellation, Name }
import ../rules/sketch { Figure, Sketch }
import ../rules/stars { StarId }
import ./book
import ./questions

live saved = storage.slot<Sketch?>("sketch", none, area: :session)

pub live draft = @saved.value
pub live figure = @draft?.figure() else Figure {}

// Whether she has asked for the notebook in its place, until she draws again.
pub var is_set_aside = false

pub fn set_aside(is_aside: Bool) { @is_set_aside = is_aside }

pub fn begin(star: StarId) {
  @is_set_aside = false
  @saved.set(Sketch { taps: [star] })
}

pub fn tap(star: StarId) {
  @is_set_aside = false
  if book.notebook.constellations.holding(star) is some(owner) {
    toasts.show("That star is already in {owner.name}.")
  } else {
    @saved.change(it => if edit it is some(draft) { draft.taps.push(star) })
  }
}

pub fn undo() {
  @saved.change(it => if edit it is some(draft) { _ = draft.taps.pop() })
}

pub action cancel() {
  skip if running

  if @figure.lines.is_empty() { return @saved.set(none) }
  detail = "Its lines aren't in your notebook yet."
  if await questions.ask(
    "Throw away this sketch?",
    detail,
    "Throw it away",
    decline: "Go on drawing",
    is_destructive: true,
  ) {
    discard()
  }
}

pub fn discard() { @saved.set(none) }

pub fn keep(name: Name) {
  book.add_constellation(Constellation { name, lines: @figure.lines })
  @saved.set(none)
}
