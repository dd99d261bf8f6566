// Shows a large picture on a small canvas. Left to itself, a browser shrinks a canvas by skipping
// pixels, which breaks thin lines into dots.
import browser

// The rows of pixels that a picture needs, when it's `height` tall on the page.
pub fn rows_needed(picture: HTMLCanvasElement, height: F64) -> Int {
  min((height * window.device_pixel_ratio).round().to_int_clamped(1), picture.height)
}

pub fn draw_scaled(canvas: HTMLCanvasElement, picture: HTMLCanvasElement, rows: Int) {
  columns = (F64(rows * picture.width) / F64(picture.height)).round().to_int_clamped(1)
  if canvas.width != columns { canvas.width = columns }
  if canvas.height != rows { canvas.height = rows }
  pen = canvas.get_context("2d") else return
  pen.image_smoothing_quality = :high
  pen.draw_image(picture, 0, 0, columns, rows)
}
