import ../rules/words
import ../state/pencil
import ../state/room
import ./name_form { NameForm }

pub view SketchCard() {
  var problem = ""

  <section class="sky-card" class.put-away={not room.shows_sketch} aria-label="New constellation">
    <header>
      <h3>"A new constellation"</h3>
      <span id="lines" class="aside">{pencil.figure.lines.size.with_noun("line", "lines")}</span>
    </header>
    <p class="aside">"Tap star after star to join them. Tap the ringed one to lift your pen."</p>
    <NameForm
      label="Its name"
      first=""
      takes_focus={false}
      problem={edit @problem}
      on.name={pencil.keep(value) catch reason { @problem = words.refusal(reason) }}
      on.cancel={pencil.cancel()}
    >
      <button type="button" class="small" on.click={pencil.undo()}>"Undo"</button>
    </NameForm>
  </section>
}

pub view BackToSketch() {
  if pencil.draft is not none and not room.has_card {
    <button class="small" on.click={pencil.set_aside(false)}>"Back to your sketch"</button>
  }
}
