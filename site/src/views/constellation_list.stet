import ../paint/portrait
import ../rules/constellations { Constellation, Name }
import ../rules/words
import ../state/book
import ../state/orders
import ./name_form { NameForm }
import ../rules/stars

pub view ConstellationList() {
  if book.notebook.constellations.all.is_empty() {
    <p class="aside">
      "The sky has no pictures in it yet. Tap a star and choose “Join to others”, and your directions will use the name that you give."
    </p>
  }

  // Its lines never change, so another tab's rename doesn't take away a form that she's typing in.
  for constellation in book.notebook.constellations.all key constellation.lines {
    <Entry constellation={constellation}/>
  }
}

view Entry(constellation: Constellation) {
  var is_renaming = false
  var problem = ""
  live members = constellation.members()

  fn rename(name: Name) {
    book.rename(constellation.name, name) catch reason {
      @problem = words.refusal(reason)
      return
    }

    @is_renaming = false
  }

  <section class="constellation">
    <Portrait constellation={constellation}/>
    <div>
      <h3>{constellation.name}</h3>
      <p class="aside">{@members.size.with_noun("star", "stars")}</p>
      if @is_renaming {
        <NameForm
          label="New name"
          first={constellation.name}
          problem={edit @problem}
          on.name={rename(value)}
          on.cancel={
            @is_renaming = false
            @problem = ""
          }
        />
      } else {
        <div class="row">
          if @members.first() is some(star) {
            <button
              class="link"
              aria-label="Find {constellation.name}"
              on.click={orders.find(star)}
            >
              "Find"
            </button>
          }
          <button
            class="link"
            aria-label="Rename {constellation.name}"
            on.click={@is_renaming = true}
          >
            "Rename"
          </button>
          <button
            class="link"
            aria-label="Forget {constellation.name}"
            on.click={book.forget(constellation.name)}
          >
            "Forget"
          </button>
        </div>
      }
    </div>
  </section>
}

view Portrait(constellation: Constellation) {
  live points = portrait.lay_out(constellation)

  <svg class="portrait dark" viewBox="-1.35 -1.35 2.7 2.7" aria-hidden="true">
    for i, line in constellation.lines key i {
      from = @points.get(line.from) else continue
      to = @points.get(line.to) else continue
      <line x1={from.x} y1={from.y} x2={to.x} y2={to.y}/>
    }
    for id, point in @points {
      star = stars.star(id)
      <circle
        class="tint-{star.tint.name}"
        cx={point.x}
        cy={point.y}
        r={if star.is_bright() { 0.1 } else { 0.06 }}
      />
    }
  </svg>
}
