// What the sailor can tell about her boat, and the controls that sail it.
import icons { Icon }
import ../rules/directions
import ../rules/stars
import ../rules/words
import ../state/boat
import ../state/book
import ../state/eyes
import ../state/orders
import ../state/wayfinding

pub view Situation() {
  <header class="situation">
    <h2>{words.situation(boat.voyage)}</h2>
    <p>
      <span id="date">{words.time_of_day(boat.sky)}</span>
      " · "
      <span id="heading">
        if wayfinding.has_bearings {
          "Bow {words.bearing(boat.voyage.heading())}"
        } else {
          "Bearings lost"
        }
      </span>
      if not boat.voyage.is_at_anchor() {
        " · "<span id="sailed">"{words.hours(boat.voyage.hours_sailed)} sailed"</span>
      }
    </p>
    if boat.is_sailing {
      <p id="steering" class.adrift={wayfinding.is_adrift}>
        {words.steering_by(wayfinding.aid, book.notebook)}
      </p>
    } else if wayfinding.has_bearings {
      <Rising bearing={boat.voyage.heading()} side="Ahead"/>
      <Rising bearing={boat.voyage.heading() + 180.0} side="Astern"/>
    }
    if not boat.voyage.is_at_anchor() and not boat.is_mooring {
      <button class="link" on.click={orders.turn_back()}>
        "Lost? Turn back to {boat.voyage.port.title}"
      </button>
    }
  </header>
}

// Names the brightest star that she knows to rise on this bearing.
view Rising(bearing: F64, side: Str) {
  live guide = book.known_star_ids.first_where(
    id => directions.rises_near(stars.star(id), boat.voyage.place.latitude, bearing)
  )

  if @guide is some(id) {
    <p class="rising">"{side} rises {book.notebook.star_name(id)}"</p>
  }
}

pub view Lookout() {
  <div class="lookout" role="status">
    if boat.sighting is some(seen) and not boat.voyage.is_at_anchor() and not boat.is_mooring {
      <span id="sign">{words.lookout(seen, boat.voyage.heading(), book.notebook.found)}</span>
      <button class="small" on.click={eyes.follow(:land)}><Icon name={icons.eye}/>"Look"</button>
    }
  </div>
}

pub view Helm() {
  <fieldset class="helm" aria-label="Helm" disabled={boat.is_mooring}>
    <div>
      <button
        class="icon"
        aria-label="Turn to port"
        data-tip="Turn to port"
        on.click={orders.steer_to_port()}
      >
        <Icon name={icons.chevron_left}/>
      </button>
      <button on.click={orders.steer_by_eye()}>"Steer where I look"</button>
      <button
        class="icon"
        aria-label="Turn to starboard"
        data-tip="Turn to starboard"
        on.click={orders.steer_to_starboard()}
      >
        <Icon name={icons.chevron_right}/>
      </button>
    </div>
    <div>
      <button
        class="icon"
        aria-label="Hurry"
        data-tip="Hurry the hours"
        aria-pressed={boat.is_hurrying}
        disabled={not boat.is_sailing}
        on.click={boat.toggle_hurry()}
      >
        <Icon name={icons.fast_forward}/>
      </button>
      <button class="primary" on.click={boat.toggle_sail()}>
        if boat.is_sailing { "Lower sail" } else { "Hoist sail" }
      </button>
    </div>
  </fieldset>
}
