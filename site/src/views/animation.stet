import browser
import ../scene/pen { Pen, pen_of }
import ../scene/skin { Mold }

// Every canvas on the page casts its fish from this one mold.
pub var mold = Mold()

// Calls `draw` for each frame, with the seconds since the last one, on a canvas that's kept sharp.
pub fn animate(canvas: HTMLCanvasElement, draw: fn(Pen, F64)) {
  pen = pen_of(canvas)
  calm = window.match_media("(prefers-reduced-motion: reduce)")
  var last_frame: F64? = none, seconds = 0.0
  loop {
    if fit_to_screen(canvas) {
      draw(pen, if calm.matches { 0.15 * seconds } else { seconds })
    }

    now = await Window.next_frame()

    // A hidden tab gets no frames, so the gap has a limit.
    seconds = min(now - (last_frame else now), 100.0) / 1000.0
    last_frame = now
  }
}

// Returns false if the canvas has no room on the screen yet.
fn fit_to_screen(canvas: HTMLCanvasElement) -> Bool {
  density = min(window.device_pixel_ratio, 2.0)
  width = (F64(canvas.client_width) * density).to_int_clamped(0, 8192)
  height = (F64(canvas.client_height) * density).to_int_clamped(0, 8192)
  if width == 0 or height == 0 { return false }
  if canvas.width != width { canvas.width = width }
  if canvas.height != height { canvas.height = height }
  true
}
