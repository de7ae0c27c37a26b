// The chosen star: what's been noted of it, and what can be done with it.
import icons { Icon }
import ../rules/notebook { Passage }
import ../rules/sky
import ../rules/stars { StarId }
import ../rules/words
import ../state/boat
import ../state/book
import ../state/orders

pub view StarCard(id: StarId) {
  live star = stars.star(id)

  <section class="sky-card" aria-label="Chosen star">
    <header>
      <h3 class="sentence tint-{@star.tint.name}">{book.notebook.star_name(id)}</h3>
      <button class="ghost icon small" aria-label="Close" on.click={orders.choose(none)}>
        <Icon name={icons.x}/>
      </button>
    </header>
    <p id="standing" class="aside">{words.standing(boat.sky, @star)}</p>
    <ul class="notes" aria-live="polite">
      for i, note in book.notebook.notes key i {
        if note.star == id { <li>{words.observation(note)}</li> }
      }
    </ul>
    <fieldset class="choices" disabled={boat.is_mooring}>
      <Watch id={id} passage={:rising} label="Watch it rise"/>
      <Watch id={id} passage={:highest} label="Watch it peak"/>
      if book.notebook.has_seen_rise(id)
          and sky.rising_bearing(@star, boat.voyage.place.latitude) is not none {
        <button class="primary small" on.click={orders.steer_by_star(id, :ahead)}>
          "Steer for its rising"
        </button>
        <button class="small" on.click={orders.steer_by_star(id, :astern)}>"Put it astern"</button>
      }
    </fieldset>
    if words.hindrance(boat.voyage, @star) is some(reason) { <p class="aside">{reason}</p> }
  </section>
}

view Watch(id: StarId, passage: Passage, label: Str) {
  live is_waiting = boat.voyage.activity is :watching(watch) and watch.passage == passage

  <button
    class="small"
    disabled={boat.voyage.hours_until(id, passage) is none}
    on.click={if @is_waiting { boat.stop_watching() } else { orders.watch(id, passage) }}
  >
    if @is_waiting { "Stop waiting" } else { {label} }
  </button>
}
