// The chosen star: what's been noted of it, and what can be done with it.
import icons { Icon }
import ../rules/constellations { Name }
import ../rules/notebook { StarMoment }
import ../rules/sky
import ../rules/stars { StarId }
import ../rules/words
import ../state/boat
import ../state/book
import ../state/eyes
import ../state/orders
import ../state/pencil
import ../state/wayfinding
import ./name_form { NameForm }

pub view StarCard(id: StarId) {
  live star = stars.star(id)

  <section class="sky-card star-card" aria-label="Chosen star" tabindex="-1">
    <header>
      <h3 class="sentence tint-{@star.tint.name}">{book.notebook.star_name(id)}</h3>
      <button class="ghost icon small" aria-label="Close" on.click={orders.choose(none)}>
        <Icon name={icons.x}/>
      </button>
    </header>
    <p id="standing" class="aside">{words.standing(boat.sky, @star)}</p>
    <ul class="notes" aria-live="polite">
      for moment in StarMoment.all {
        if book.notebook.latest_note(id, moment) is some(note) {
          <li>{words.observation(note)}</li>
        }
      }
    </ul>
    if eyes.is_star_form_open {
      <Naming id={id} on.done={eyes.set_star_form_open(false)}/>
    } else {
      <Choices id={id} on.naming={eyes.set_star_form_open(true)}/>
    }
    if words.hindrance(boat.voyage, @star) is some(reason) { <p class="aside">{reason}</p> }
  </section>
}

view Choices(id: StarId, on.naming) {
  live is_free = book.notebook.constellations.holding(id) is none
  live can_join = @is_free and pencil.draft is none and boat.sky.shows(stars.star(id))
  live rises_here = sky.rising_bearing(stars.star(id), boat.voyage.place.latitude) is not none

  <fieldset class="choices" disabled={boat.is_mooring}>
    <Watch id={id} moment={:rising} label="Watch it rise"/>
    <Watch id={id} moment={:highest} label="Watch it peak"/>
    <button class="small" disabled={not @can_join} on.click={orders.begin_joining(id)}>
      "Join to others"
    </button>
    <button class="small" on.click={on.naming()}>"Name this star"</button>
    if book.known_star_ids.has(id) and @rises_here and wayfinding.has_bearings {
      <button class="primary small" on.click={orders.steer_by_star(id, :ahead)}>
        "Steer for its rising"
      </button>
      <button class="small" on.click={orders.steer_by_star(id, :astern)}>"Put it astern"</button>
    }
  </fieldset>
}

view Naming(id: StarId, on.done) {
  var problem = ""
  live given = book.notebook.given_names.get(id)

  fn give(name: Name?) {
    book.name_star(id, name)
    on.done()
  }

  <NameForm
    label="Star's name"
    first={@given else ""}
    problem={edit @problem}
    on.name={give(value)}
    on.cancel={on.done()}
  >
    if @given is not none {
      <button type="button" class="small" on.click={give(none)}>"Remove name"</button>
    }
  </NameForm>
}

view Watch(id: StarId, moment: StarMoment, label: Str) {
  live is_waiting = boat.voyage.activity is :watching(watch) and watch.moment == moment

  <button
    class="small"
    disabled={boat.voyage.hours_until(id, moment) is none}
    on.click={if @is_waiting { boat.stop_watching() } else { orders.watch(id, moment) }}
  >
    if @is_waiting { "Stop waiting" } else { {label} }
  </button>
}
