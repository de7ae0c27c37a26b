import widgets/tabs
import ../state/book { Part }
import ../state/room
import ./constellation_list { ConstellationList }
import ./island_page { IslandPages }
import ./star_notes { StarNotes }

pub view NotebookPanel() {
  <aside
    id="notebook"
    class="notebook light"
    class.put-away={not room.shows_notebook}
    aria-label="Notebook"
  >
    <h1>"Islands Under Strange Stars"</h1>
    <tabs.Tabs
      id="parts"
      aria-label="Parts of the notebook"
      items={Part.all}
      selected={book.part}
      on.select={book.open_part(value)}
    >
      view label(part) { {part.label} }
    </tabs.Tabs>
    <tabs.Panel id="parts">
      match book.part {
        :directions => <IslandPages/>
        :constellations => <ConstellationList/>
        :notes => <StarNotes/>
      }
    </tabs.Panel>
  </aside>
}
