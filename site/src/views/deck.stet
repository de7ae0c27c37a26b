// The view from the deck: the canvas, its frames and its gestures.
import browser
import extra/gestures
import ../paint/brush { Brush }
import ../paint/scene
import ../rules/camera { Camera }
import ../state/boat
import ../state/eyes

var pointers = gestures.Pointers()
var size = (800.0, 600.0)
live camera = Camera(eyes.gaze, @size.0, @size.1)

pub view Deck() {
  <canvas
    id="sky"
    tabindex="0"
    role="application"
    aria-label="The sky"
    on.mount={await animate(element)}
    on.pointerdown={if event.button == 0 { @pointers.press(event) }}
    on.pointermove={if @pointers.move(event) is some(motion) { eyes.drag(motion, @camera) }}
    on.pointerup={@pointers.lift(event)}
    on.pointercancel={@pointers.cancel(event)}
    on.wheel.prevent={eyes.drag(gestures.wheel(event, always_zooms: true), @camera)}
    on.keydown={press_key(event)}
  ></canvas>
}

fn press_key(event: KeyEvent) {
  motion = gestures.key(event, @camera.width, @camera.height) else return
  event.prevent_default()
  eyes.drag(motion, @camera)
}

fn animate(canvas: HTMLCanvasElement) {
  pen = canvas.get_context("2d") else return
  var last_frame = await Window.next_frame()
  loop {
    now = await Window.next_frame()

    // A hidden tab gets no frames, so a long gap counts as a short one.
    seconds = min(now - last_frame, 500.0) / 1000.0
    last_frame = now
    boat.advance(seconds)
    eyes.advance(seconds)
    fit(canvas, pen)
    scene.paint(
      Brush { pen, camera: @camera, sky: boat.sky, seconds: now / 1000.0 },
      boat.sighting,
      boat.pose,
      boat.drift,
    )
  }
}

// Gives the canvas as many pixels as it covers, up to two for each of the page's.
fn fit(canvas: HTMLCanvasElement, pen: CanvasRenderingContext2D) {
  @size = (max(F64(canvas.client_width), 1.0), max(F64(canvas.client_height), 1.0))
  density = min(window.device_pixel_ratio, 2.0)
  (width, height) = ((@size.0 * density).to_int_clamped(), (@size.1 * density).to_int_clamped())
  if canvas.width != width { canvas.width = width }
  if canvas.height != height { canvas.height = height }
  pen.set_transform(density, 0, 0, density, 0, 0)
}
