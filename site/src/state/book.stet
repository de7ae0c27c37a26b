// The sailor's notebook, which is saved in the browser and shared by every tab.
import storage
import ../rules/notebook { Note, Notebook }

live saved = storage.slot("notebook", Notebook {})

pub live notebook = @saved.value
pub live compass_stars = @notebook.compass_stars()

pub fn add_note(note: Note) { @saved.change(it => it.add_note(note)) }
