import ./island_page { IslandPages }

pub view NotebookPanel() {
  <aside class="notebook light" aria-label="Notebook">
    <h1>"Islands Under Strange Stars"</h1>
    <IslandPages/>
  </aside>
}
