// The sailor's notebook, which is saved in the browser and shared by every tab.
import storage
import ../rules/constellations { Constellation, Name }
import ../rules/islands { Island }
import ../rules/notebook { Note, Notebook }
import ../rules/stars { StarId }
import ./boat
import ./questions
import ./saving { Messages }

pub table Part   | label: Str {
  directions     | "Directions"
  constellations | "Constellations"
  notes          | "Star notes"
}

const storage_key = "notebook"

const messages = Messages {
  unreadable: "Your notebook couldn't be read, so this is a fresh one.",
  overtaken: "Another tab saved first, so your notebook's unsaved changes are lost.",
}

live saved = storage.slot(storage_key, Notebook {})
live keeper = saving.keeper(@saved, storage_key, messages)

// The island where she last anchored always has its page. The voyage is saved apart from the
// notebook, which may not have kept up with it, so a page that's missing is put back here.
pub live notebook = @saved.value.with_island(boat.last_anchored)
tested claim @notebook.found.has(boat.last_anchored)

pub live known_star_ids = @notebook.known_star_ids()
pub live known_stars = @notebook.known_stars()

// What she sees but isn't yet saved is saved as the page opens, and along with the voyage. A tab
// that only hears of the voyage saves nothing, since it may not have heard of the notebook yet.
task keep_up {
  restart on boat.save_count

  @keeper.retry_failed_save()
  if @saved.value.found != @notebook.found { _ = save_page(boat.last_anchored) }
}

// Returns whether the landfall earned a new page. `notebook` no longer supplies the page of the
// island that she came from, so this is the last chance to save that one.
pub fn add_landfall(came_from: Island, island: Island) -> Bool {
  _ = save_page(came_from)
  save_page(island)
}

fn save_page(island: Island) -> Bool { @keeper.change(it => it.add_island(island)) }

// Where it's lying open.
pub var is_open = true
pub var part = Part.directions
var wanted_page = boat.voyage.port

// A boat that's still mooring hasn't earned its page, and another tab may have started over.
pub live page = if @notebook.found.has(@wanted_page) { @wanted_page } else { islands.home }

pub fn set_open(opened: Bool) { @is_open = opened }

pub fn open_part(opened: Part) { @part = opened }

pub fn open_page(island: Island) {
  @is_open = true
  @part = :directions
  @wanted_page = island
}

pub fn add_note(note: Note) { @keeper.change(it => it.add_note(note)) }

pub fn name_star(star: StarId, name: Name?) { @keeper.change(it => it.name_star(star, name)) }

pub fn add_constellation(added: Constellation) {
  @keeper.change(it => it.constellations.add(added))
}

pub fn rename(from: Name, to: Name) { @keeper.change(it => it.constellations.rename(from, to)) }

pub action forget(name: Name) {
  skip if running

  detail = "Its stars keep their own names and notes."
  if await questions.ask("Forget {name}?", detail, "Forget it", is_destructive: true) {
    @keeper.change(it => it.constellations.forget(name))
  }
}

pub fn start_over() {
  @keeper.start_over(Notebook {})
  open_page(islands.home)
}
