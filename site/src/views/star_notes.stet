import ../rules/notebook { StarMoment }
import ../rules/words
import ../state/book
import ./star_link { StarLink }

pub view StarNotes() {
  <Notes
    moment={:rising}
    title="Where they rise"
    advice="Watch a star rise, and you can steer by it."
  />
  <Notes
    moment={:highest}
    title="Where they peak"
    advice="A star that peaks straight overhead tells how far north you are."
  />
}

view Notes(moment: StarMoment, title: Str, advice: Str) {
  live notes = book.notebook.notes_of(moment)

  <section>
    <h3>{title}</h3>
    if @notes.is_empty() { <p class="aside">"Nothing is noted yet. {advice}"</p> }
    <ul class="notes {moment.name}-notes">
      for i, note in @notes key i {
        <li><StarLink id={note.star}/><span>{words.observation(note)}</span></li>
      }
    </ul>
  </section>
}
