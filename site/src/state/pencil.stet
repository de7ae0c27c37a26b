// The constellation that's being drawn, if any.
import widgets/toasts
import ../rules/constellations { Constellation, Name }
import ../rules/sketch { Figure, Sketch }
import ../rules/stars { StarId }
import ./book

pub var draft: Sketch? = none
pub live figure = @draft?.figure() else Figure {}

pub fn begin(star: StarId) { @draft = Sketch { taps: [star] } }

pub fn tap(star: StarId) {
  if book.notebook.constellations.holding(star) is some(owner) {
    toasts.show("That star is already in {owner.name}.")
  } else if edit @draft is some(draft) {
    draft.taps.push(star)
  }
}

pub fn undo() {
  if edit @draft is some(draft) { _ = draft.taps.pop() }
}

pub fn discard() { @draft = none }

pub fn keep(name: Name) {
  book.add_constellation(Constellation { name, lines: @figure.lines })
  @draft = none
}
