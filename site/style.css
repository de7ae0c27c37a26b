/* A window gets just one of four layouts. It's upright if it's at least as high as it's wide.

     Upright phone       upright, and up to 760 wide      The notebook is under the view.
     Phone on its side   not upright, and up to 500 high  A card takes the view's whole height.
     Middling            any other up to 1120 wide        A star's card is under an open notebook.
     Wide                all the rest                     The cards float beside the notebook.

   The rules below are the wide layout. The end of the file has what each of the others changes. */

@import "stet/look";

@palette { color: #e2b866; gray: warm }

:root {
  --font-sans: "Iowan Old Style", "Palatino Linotype", Palatino, Georgia, "Liberation Serif", serif;
  --font-heading: var(--font-sans);
  --font-size: 17px;
  --starlight: #ece7da;
  --gold: #f0cd84;
  --glass: #0a1226e0;
  --glass-edge: #b4c8ff38;
}

.app {
  --notebook-width: min(380px, 100% - 340px);
  --cards-width: 19.5rem;
  --canvas-height: 100dvh;

  /* Every layout keeps clear the place where a watched star comes up. That's in the middle of the
     canvas, this far down. The 0.66 must match `horizon_share` in src/rules/camera.stet. */
  --horizon: calc(0.66 * var(--canvas-height));

  /* The star's ring reaches just under 14 pixels from it, as src/paint/marks.stet paints it. */
  --ring-reach: 0.9rem;
  position: fixed;
  inset: 0;
  display: flex;
  background: #040716;
}

.deck {
  position: relative;
  flex: 1;
  min-width: 0;
  min-height: 0;
}

canvas {
  position: absolute;
  width: 100%;
  height: 100%;
  touch-action: none;
  cursor: grab;
}

/* Enter picks the star that's nearest this ring. */
canvas:focus-visible + .aim {
  position: absolute;
  width: 4rem;
  height: 4rem;
  translate: -50% -50%;
  border: 1px dashed var(--gold);
  border-radius: 50%;
  pointer-events: none;
}

/* The controls float over the canvas, and let the pointer through everywhere else. */
.overlay {
  position: absolute;
  inset: 0;
  display: flex;
  flex-direction: column;
  gap: 0.6rem;
  padding: 1rem 1.2rem;
  color: var(--starlight);
  pointer-events: none;
}

/* Where the words would crowd the helm, they scroll. Only then do they take the pointer, since an
   animation on a scroll timeline applies only to a box that has something to scroll. */
.words {
  display: grid;
  align-self: start;
  justify-items: start;
  gap: 0.6rem;
  margin-right: 6.2rem;
  overflow: hidden auto;
  scrollbar-width: thin;
  animation: take-pointer;
  animation-timeline: scroll(self);
}

@keyframes take-pointer { from, to { pointer-events: auto } }

.overlay button { pointer-events: auto }

.overlay button:not(.primary, .link, .ghost) {
  background: var(--glass);
  border: 1px solid var(--glass-edge);
}

.overlay :is(.helm, .tools) button[aria-pressed="true"] {
  color: var(--gold);
  border-color: var(--gold);
}

/* The glass keeps the helm's words legible even with the sun behind them. */
.situation { padding: 0.3rem 0.8rem 0.4rem; border-radius: 0.7rem; background: var(--glass) }
.situation h2 { margin: 0; font-size: 1.5rem; font-weight: normal }
.situation p { margin: 0; opacity: 0.85 }
.situation :is(.rising, #steering) { color: var(--gold); font-style: italic }
.situation #steering.adrift { color: #ffb0a6 }

.lookout:has(span) {
  display: flex;
  align-items: center;
  gap: 0.8rem;
  padding: 0.35rem 0.4rem 0.35rem 0.9rem;
  border: 1px solid #6fd6c088;
  border-radius: 0.7rem;
  background: var(--glass);
  color: #b9f3e4;
}

.coach {
  max-width: 22rem;
  margin: 0;
  padding: 0.45rem 0.8rem;
  border-left: 2px solid var(--gold);
  border-radius: 0 0.5rem 0.5rem 0;
  background: #0a1226b0;
  line-height: 1.3;
}

.tools { position: absolute; inset: 1rem 1.2rem auto auto; display: flex; gap: 0.3rem }

.helm {
  display: flex;
  flex-flow: row nowrap;
  container-type: inline-size;
  justify-content: space-between;
  gap: 0.3rem;
  margin: auto 0 0;
  padding: 0;
  border: 0;
}

.helm > div { display: flex; gap: 0.3rem }

/* A narrow helm wraps its labels, so that no button has to be smaller than a finger. */
@container (max-width: 26rem) {
  .helm > div { flex: auto }
  .helm button.icon { flex: none }
  .helm button:not(.icon) { flex: auto; padding: 0 0.25rem; line-height: 1.05; white-space: normal }
}

.sky-cards {
  --helm-room: 4.1rem;
  --tools-room: 7.1rem;
  --side-margin: 1.2rem;
  position: absolute;
  inset: auto var(--side-margin) var(--helm-room) auto;
  display: flex;
  flex-direction: column;
  gap: 0.5rem;
  width: var(--cards-width);
  max-height: calc(100% - var(--helm-room) - var(--tools-room));
}

/* A star's card keeps to the right of the rising, which may be 6 degrees off the middle in a run.
   By the camera's scale, that's 0.55 * tan(6 / 2), or 0.029, of the view's width plus height. */
.sky-cards:has(.star-card) {
  --six-degrees: calc(3% + 3vh);
  max-width: calc(50% - var(--six-degrees) - var(--ring-reach) - var(--side-margin));
}

.sky-card {
  position: relative;
  display: flex;
  flex-direction: column;
  gap: 0.45rem;
  padding: 0.7rem 0.9rem 0.9rem;
  overflow: auto;
  overflow-wrap: anywhere;
  border: 1px solid var(--glass-edge);
  border-radius: 0.8rem;
  background: var(--glass);
  pointer-events: auto;
}

/* Short of room, a sketch's card scrolls first, and then a star's notes, so that its buttons show. */
.sky-card:not(.star-card) { flex-shrink: 1000; min-height: 4rem }
.sky-card > * { flex: none }
.sky-card > .notes:has(li) { flex: 0 1 auto; min-height: 1.5em; overflow: auto }

.sky-card header { display: flex; align-items: center; justify-content: space-between }
.sky-card :is(h3, p) { margin: 0 }
.sky-card h3 { color: var(--tint, var(--gold)); font-size: 1.15rem; font-weight: normal }

.choices {
  display: grid;
  grid-template-columns: 1fr 1fr;
  gap: 0.35rem;
  margin: 0;
  padding: 0;
  border: 0;
}

.choices button { width: 100%; padding-inline: 0.25rem; line-height: 1.05; white-space: normal }
.notes { margin: 0; padding: 0; list-style: none; font-size: 0.92rem }
.notes:not(:has(li)) { position: absolute }
.aside { font-size: 0.92rem; font-style: italic; opacity: 0.78 }
.sentence::first-letter { text-transform: uppercase }

.tint-blue { --tint: light-dark(#24589f, #a6c8ff) }
.tint-white { --tint: light-dark(#4a5268, #ecf1ff) }
.tint-gold { --tint: light-dark(#7d5c00, #ffde82) }
.tint-amber { --tint: light-dark(#9a4d08, #ffb56b) }
.tint-red { --tint: light-dark(#a62c26, #ff918a) }
.tint-green { --tint: light-dark(#176b48, #80f5be) }
.tint-violet { --tint: light-dark(#6c3aa8, #d3a6ff) }

.name-form { display: grid; gap: 0.4rem }
.name-form p { margin: 0; font-size: 0.92rem }
.name-form > div { display: flex; gap: 0.35rem }

.toasts { --toasts-inset: auto auto 4.5rem 1rem }

/* While a star's card is open, messages move to the top, and they and the words end above its ring.
   The 1.3rem is the margin over them, and a little to spare. */
.app:has(.star-card) {
  .toasts { --toasts-inset: 0.7rem auto auto 0.7rem; overflow: auto }
  .toasts, .words { max-height: calc(var(--horizon) - var(--ring-reach) - 1.3rem) }
}

.notebook {
  --rule: #8a6d3b55;
  --rust: #7d3d1c;
  --border: var(--rule);
  --primary-text: var(--rust);
  --muted-foreground: #5d503c;
  display: grid;
  grid-auto-rows: max-content;
  gap: 0.7rem;
  width: var(--notebook-width);
  padding: 1.1rem 1.4rem;
  overflow: auto;
  overflow-wrap: anywhere;
  background: linear-gradient(90deg, #cdbb96, #e6d9bc 5%, #e9dec4 70%, #dfd0af);
  color: #30271c;
}

.notebook :is(h1, h2, h3, p) { margin: 0 }
.notebook h1 { font-size: 1.4rem; font-style: italic; font-weight: normal }
.notebook h2 { font-size: 1.8rem; font-weight: normal }
.notebook h3 { color: var(--rust); font-size: 1rem }
.notebook section { padding-top: 0.5rem; border-top: 1px solid var(--rule); line-height: 1.35 }

.islands { display: flex; flex-wrap: wrap; align-items: center; gap: 0.3rem }
.islands span { margin-left: auto }

.islands button {
  padding: 0.1rem 0.6rem;
  border: 1px solid var(--rule);
  border-radius: 1rem;
  font-size: 0.92rem;
}

.islands button[aria-pressed="true"] { background: #30271c; color: #f2e8d0 }

.island-page { display: grid; gap: 0.5rem }
.island-page header { display: flex; align-items: baseline; justify-content: space-between }

/* A page that's scrolled into view shows a few lines under its name. */
#island-name { scroll-margin-bottom: 5rem }
.caution { color: var(--rust); font-size: 0.92rem }
.skyline { width: 9rem; fill: currentColor; opacity: 0.8 }

.star-link {
  display: block;
  padding: 0.1rem 0;
  color: var(--tint);
  font-style: italic;
  font-weight: bold;
  text-align: left;
  text-decoration: underline dotted;
  text-underline-offset: 0.2em;
}

.star-link:hover { text-decoration-style: solid }
.star-link::before { content: "✦" / ""; display: inline-block; width: 1.2rem; font-style: normal }

.leg ol { margin: 0; padding: 0; list-style: none }
.notebook .leg li { margin: 0 }
.path-star { display: flex; align-items: baseline; justify-content: space-between; gap: 0.5rem }
.path-star .star-link { flex: 0 1 auto; min-width: 0; white-space: normal }
.path-star small { flex: none; color: var(--muted-foreground); font-style: italic }
.path-star.seen small { color: #176b48; font-style: normal; font-weight: bold }
.path-star.seen small::before { content: "✓ " / "" }

.watch-path { margin: 0.35rem 0 0.45rem }
.watch-path button { width: 100%; border: 1px solid; background: #fff4; color: var(--rust) }

.notebook [role="tabpanel"] { display: grid; gap: 0.6rem; margin: 0; padding: 0 }
.notebook [role="tabpanel"] > section:first-child { border: 0 }
.notebook li { margin-top: 0.3rem }

.constellation { display: grid; grid-template-columns: 5.2rem 1fr; gap: 0.9rem }
.portrait { border-radius: 0.5rem; background: #101a36 }
.portrait line { stroke: #a0cdff99; stroke-width: 0.03 }
.portrait circle { fill: var(--tint) }

/* What there's no room for keeps its letters and its place, and stays while she's typing in it. */
.put-away:not(:has(form:focus-within)) { display: none }

dialog { background: #0d1730 }
dialog::backdrop { background: #02040c55 }

.help { width: 40rem; max-width: 94vw }
.help p { color: inherit }
.help footer { position: sticky; bottom: 0; background: #0d1730; box-shadow: 0 0.6rem 0 1.2rem #0d1730 }
.help dl { display: grid; grid-template-columns: repeat(auto-fit, minmax(15rem, 1fr)); gap: 0 2rem }

.landfall { max-width: min(26rem, 92vw); margin-top: 6vh; text-align: center }
.landfall[open] { display: grid; justify-items: center }
.landfall .skyline { width: 14rem; color: var(--gold) }

/* Not a layout: a window that's narrow or short has smaller type and margins, whichever it gets. */
@media (width <= 760px), (height <= 500px) {
  :root { --font-size: 15px }
  .overlay { padding: 0.7rem; gap: 0.4rem }
  .tools { inset: 0.7rem 0.7rem auto auto; flex-direction: column }

  /* The sky is small here, so the glass takes no more room than its words. */
  .words { margin: -0.2rem 3rem 0 -0.4rem; gap: 0.2rem }
  .situation { padding: 0.2rem 0.4rem }
  .situation h2, .notebook h1 { font-size: 1.15rem }
  .notebook h2 { font-size: 1.3rem }
  .notebook .skyline { width: 5.5rem }
  .sky-card { gap: 0.2rem; padding: 0.3rem 0.7rem 0.7rem }
}

/* Upright phone. src/state/room.stet knows this shape too, and hides the notebook for a card. */
@media (width <= 760px) and (orientation: portrait) {
  .app { flex-direction: column }
  .notebook { width: auto; height: 42%; padding: 0.7rem 1rem; gap: 0.4rem; background: #e9dec4 }

  /* The canvas shortens to keep the horizon above a full card and the helm, which need 21rem. The
     horizon is two thirds of the way down, so the canvas can be 1.5 times what they leave. */
  .has-card { --canvas-height: clamp(50dvh, (100dvh - 21rem) * 1.5, 100dvh) }
  .has-card canvas { height: var(--canvas-height) }

  /* The cards span the view, below the rising. Her gaze is 1 degree above level, so the sea's edge
     lies under --horizon. At the fullest zoom of 3, that's by 3 * 0.55 * tan(1 / 2), or 0.0144, of
     the view's width plus its height. */
  .sky-cards {
    --helm-room: 3.8rem;
    --zoom-drop: calc(1.45vw + 1.45vh);
    --rising-bottom: calc(var(--horizon) + var(--zoom-drop) + var(--ring-reach));
    inset: auto 0.7rem var(--helm-room);
    width: auto;
    max-height: calc(100% - var(--rising-bottom) - var(--helm-room));
  }

  .sky-cards:has(.star-card) { max-width: none }
}

/* Phone on its side. src/state/room.stet knows this shape too. */
@media (height <= 500px) and (orientation: landscape) {
  .notebook { width: 40% }

  /* A card needs all of this height, so the helm and the tools move over for it and its margin. */
  .has-card .overlay { right: min(var(--cards-width) + 0.7rem, 42%) }

  .has-card .sky-cards {
    position: fixed;
    inset: auto 0.7rem 0.7rem auto;
    max-width: calc(42% - 0.7rem);
    max-height: calc(100% - 2 * 0.7rem);
  }
}

/* Middling. Beside the notebook, the view is too narrow for a star's card to clear the rising. */
@media (760px < width <= 1120px) and (height > 500px),
  (width <= 760px) and (height > 500px) and (orientation: landscape) {
  .app:has(.star-card):has(.notebook) {
    --cards-height: 19rem;

    &:has(.sky-card + .star-card) { --cards-height: min(32rem, 80%) }
    .notebook { height: calc(100% - var(--cards-height)) }

    .sky-cards {
      position: fixed;
      inset: auto 0 0 auto;
      width: var(--notebook-width);
      max-width: none;
      height: var(--cards-height);
      max-height: none;
      padding: 0.5rem;
    }

    .star-card { flex-grow: 1 }
  }
}
