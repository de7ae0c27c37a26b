// The view from the deck: the canvas, its frames and its gestures.
import browser
import extra/gestures
import ../paint/brush { Brush }
import ../paint/scene { Scene }
import ../rules/camera { Camera, Point }
import ../state/boat
import ../state/book
import ../state/eyes
import ../state/frames
import ../state/orders
import ../state/pencil
import ../state/wayfinding

var pointers = gestures.Pointers()
var size = (800.0, 600.0)
live camera = Camera(eyes.gaze, @size.0, @size.1)

pub view Deck() {
  <canvas
    id="sky"
    tabindex="0"
    role="application"
    aria-label="The sky"
    on.mount={await animate(element)}
    on.pointerdown={if event.button == 0 { @pointers.press(event) }}
    on.pointermove={if @pointers.move(event) is some(motion) { eyes.drag(motion, @camera) }}
    on.pointerup={lift(event)}
    on.pointercancel={@pointers.cancel(event)}
    on.wheel.prevent={eyes.drag(gestures.wheel(event, always_zooms: true), @camera)}
    on.keydown={press_key(event)}
  ></canvas>
  <div class="aim" style.left="{@camera.aim().x}px" style.top="{@camera.aim().y}px"></div>
}

fn lift(event: PointerEvent) {
  if @pointers.lift(event) {
    tap(Point { x: event.x, y: event.y }, if event.touch { 20.0 } else { 12.0 })
  }
}

fn tap(at: Point, reach: F64) { orders.tap(@camera.pick(boat.sky, at, reach)) }

fn press_key(event: KeyEvent) {
  if event.key == "Enter" { return tap(@camera.aim(), 90.0) }

  motion = gestures.key(event, @camera.width, @camera.height) else return
  event.prevent_default()
  eyes.drag(motion, @camera)
}

fn animate(canvas: HTMLCanvasElement) {
  pen = canvas.get_context("2d") else return
  var last_frame = await Window.next_frame()
  loop {
    now = await Window.next_frame()

    // A hidden tab gets no frames, so a long gap counts as a short one.
    seconds = min(now - last_frame, 500.0) / 1000.0
    last_frame = now
    is_still = Window.matches_media("(prefers-reduced-motion: reduce)")
    frames.advance(seconds, is_still)
    fit(canvas, pen)
    paint(Brush {
      pen,
      camera: @camera,
      sky: boat.sky,
      seconds: if is_still { 0.0 } else { now / 1000.0 },
    })
  }
}

fn paint(brush: Brush) {
  scene = Scene {
    latitude: boat.voyage.place.latitude,
    sighting: boat.sighting,
    has_bearings: wayfinding.has_bearings,
    pose: boat.pose,
    drift: boat.drift,
    chosen: eyes.chosen,
    steering_star: wayfinding.steering_star,
    figure: pencil.figure,
  }

  scene.paint(brush, book.notebook)
}

// Gives the canvas as many pixels as it covers, up to two for each of the page's.
fn fit(canvas: HTMLCanvasElement, pen: CanvasRenderingContext2D) {
  @size = (max(F64(canvas.client_width), 1.0), max(F64(canvas.client_height), 1.0))
  density = min(window.device_pixel_ratio, 2.0)
  (width, height) = ((@size.0 * density).to_int_clamped(), (@size.1 * density).to_int_clamped())
  if canvas.width != width { canvas.width = width }
  if canvas.height != height { canvas.height = height }
  pen.set_transform(density, 0, 0, density, 0, 0)
}
