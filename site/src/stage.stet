// The canvas that fills the window.
import browser
import ./controls
import ./draw/camera { Camera }
import ./draw/scene { draw_scene }
import ./game
import ./rules/vector { Side, Vector }

// Past this many pixels, a sharper picture isn't worth the slower frames.
const most_pixels = 3_000_000.0

pub view Stage() {
  <canvas
    id="stage"
    role="img"
    aria-label="An electric arc climbing two wires inside a tower"
    on.mount={await animate(element)}
    on.pointerdown={if event.button == 0 { controls.press(:pointer(event.id), side_of(event)) }}
    on.pointermove={controls.slide(:pointer(event.id), side_of(event))}
    on.pointerup={controls.release(:pointer(event.id))}
    on.pointercancel={controls.release(:pointer(event.id))}
    // Otherwise a finger that's held into the last screen would select the words under it.
    on.touchstart={event.prevent_default()}
    on.contextmenu={event.prevent_default()}
  ></canvas>
}

fn side_of(event: PointerEvent) -> Side {
  if event.x < event.width / 2.0 { :left } else { :right }
}

fn animate(canvas: HTMLCanvasElement) {
  pen = canvas.get_context("2d", alpha: false) else return
  var last_frame = await Window.next_frame()
  loop {
    now = await Window.next_frame()
    is_calm = wants_calm()
    if not (is_calm and game.phase == :title) { game.advance((now - last_frame) / 1000.0) }
    last_frame = now
    fit_to_window(canvas)
    camera = Camera.following(canvas, game.ascent.focus, anchor(canvas.width > canvas.height))
    draw_scene(pen, camera, game.ascent, is_calm)
  }
}

pub fn wants_calm() -> Bool { Window.matches_media("(prefers-reduced-motion: reduce)") }

// On the title screen, the arc moves out from behind the words.
fn anchor(is_wide: Bool) -> Vector {
  if game.phase != :title { return Vector(0.5, 0.3) }
  if is_wide { Vector(0.67, 0.3) } else { Vector(0.5, 0.6) }
}

fn fit_to_window(canvas: HTMLCanvasElement) {
  (width, height) = Window.size()
  if width < 1 or height < 1 { return }
  density = min(window.device_pixel_ratio, (most_pixels / F64(width * height)).sqrt())
  (across, down) =
    ((F64(width) * density).to_int_clamped(1), (F64(height) * density).to_int_clamped(1))
  if canvas.width != across { canvas.width = across }
  if canvas.height != down { canvas.height = down }
}
