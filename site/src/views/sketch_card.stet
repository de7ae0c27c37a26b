import ../rules/words
import ../state/pencil
import ./name_form { NameForm }

pub view SketchCard() {
  var problem = ""

  <section class="sky-card" aria-label="New constellation">
    <header>
      <h3>"A new constellation"</h3>
      <span id="lines" class="aside">{pencil.figure.lines.size.with_noun("line", "lines")}</span>
    </header>
    <p class="aside">"Tap star after star to join them. Tap the ringed one to lift your pen."</p>
    <NameForm
      label="Its name"
      first=""
      takes_focus={false}
      problem={edit @problem}
      on.name={pencil.keep(value) catch reason { @problem = words.refusal(reason) }}
      on.cancel={pencil.cancel()}
    >
      <button type="button" class="small" on.click={pencil.undo()}>"Undo"</button>
    </NameForm>
  </section>
}
