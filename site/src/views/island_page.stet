// The pages of sailing directions, one for each island that's been found.
import ../paint/skyline
import ../rules/directions { Leg }
import ../rules/islands { Island }
import ../rules/runs { Run }
import ../rules/stars { StarId }
import ../rules/words
import ../state/boat
import ../state/book
import ../state/orders
import ./star_link { StarLink }

pub view IslandPages() {
  live rumors =
    directions.pages_with_rumors(book.notebook.found).filter(island => island != book.page)

  <nav class="islands" aria-label="Islands found">
    for island in book.notebook.found {
      <button class="plain" aria-pressed={island == book.page} on.click={book.open_page(island)}>
        {island.title}
      </button>
    }
    <span id="found" class="aside">"{book.notebook.found.size} of {Island.all.size} islands"</span>
  </nav>
  if not @rumors.is_empty() {
    <p id="rumors" class="aside">
      "Rumors still to follow: {@rumors.map(island => "from {island.title}").join(", ")}."
    </p>
  }
  <IslandPage island={book.page}/>
}

view IslandPage(island: Island) {
  <article class="island-page">
    <header id="island-name"><h2>{island.title}</h2><Skyline island={island}/></header>
    <p class="aside">{islands.tale(island)}</p>
    if island != boat.voyage.port {
      <p class="caution">
        "These directions start from {island.title}, but your last port was {boat.voyage.port.title}."
      </p>
    }
    for leg in directions.page(island, book.notebook.found) { <Directions leg={leg}/> }
    if directions.overhead_star(stars.catalog, island.place().latitude) is some(star) {
      <section class="return">
        <h3>"To find {island.title} again"</h3>
        <p>
          "Sail north or south until you lie under "
          <StarLink id={star.id}/>
          " as it peaks. Then run east or west, and keep under its path."
        </p>
      </section>
    }
  </article>
}

view Directions(leg: Leg) {
  live followers = leg.path().filter(star => star.id != leg.guide?.id)

  <section class="leg">
    <h3>
      if book.notebook.found.has(leg.to) { "To {leg.to.title}" } else { "To a rumored island" }
    </h3>
    if leg.guide is some(star) {
      <p>
        if leg.side == :ahead {
          "Steer for the rising of "
        } else {
          "Turn your stern to the rising of "
        }
        <PathStar id={star.id}/>
        " and leave as it rises."
      </p>
    }
    if not @followers.is_empty() {
      <p>"Then keep your course as these rise in turn:"</p>
      <ol>
        for star in @followers { <li><PathStar id={star.id}/></li> }
      </ol>
    }
    <WatchPath leg={leg}/>
    <p>{words.course(leg)}</p>
    if leg.overhead is some(star) {
      <p>"The land lies under the path of " <StarLink id={star.id}/></p>
    }
  </section>
}

view WatchPath(leg: Leg) {
  live fresh_run = Run(leg, book.known_star_ids)
  live has_star = @fresh_run.next_star(boat.voyage) is not none
  live is_waiting = boat.voyage.run() is some(run) and run.from == leg.from and run.to == leg.to

  <div class="watch-path">
    <button
      class="small"
      disabled={boat.is_mooring or not @has_star}
      on.click={if @is_waiting { boat.stop_watching() } else { orders.watch_path(@fresh_run) }}
    >
      if @is_waiting { "Stop waiting" } else { "Watch this path rise" }
    </button>
    if not @has_star {
      <p class="aside">"No star that you'd wait for rises in these waters."</p>
    }
  </div>
}

view PathStar(id: StarId) {
  live is_seen = book.known_star_ids.has(id)

  <span class="path-star" class.seen={@is_seen}>
    <StarLink id={id}/>
    <small>
      if @is_seen { "seen to rise" } else { "not yet seen" }
    </small>
  </span>
}

pub view Skyline(island: Island) {
  <svg class="skyline" viewBox="-1.05 -0.6 2.1 0.62" aria-hidden="true">
    <polygon
      points={
        skyline.outline(island)
          .map(point => "{point.x.to_fixed(3)},{(-point.y).to_fixed(3)}")
          .join(" ")
      }
    />
  </svg>
}
