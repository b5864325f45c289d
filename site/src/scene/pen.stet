// Small helpers for drawing on a canvas.
import browser
import math { tau }
import ./point { Point }

pub type Pen = CanvasRenderingContext2D

pub fn pen_of(canvas: HTMLCanvasElement) -> Pen {
  canvas.get_context("2d") else panic("this page's canvases are all 2D")
}

// A browser that restarts its graphics empties each canvas, and resets its pen. Nothing here is
// dashed, so a sheet's pen keeps this offset just to show that it hasn't been reset.
const seal = 1.0

// A canvas that isn't on the page, for what is painted once and shown many times. Whoever keeps one
// has to ask whether it `is_intact` before showing it.
pub fn new_sheet(width: Int, height: Int) -> Pen {
  canvas = document.create_element("canvas")
  canvas.width = width
  canvas.height = height
  sheet = pen_of(canvas)
  sheet.line_dash_offset = seal
  sheet
}

pub fn is_intact(sheet: HTMLCanvasElement) -> Bool { pen_of(sheet).line_dash_offset == seal }

pub fn sheet_of(pixels: [u8], width: Int, height: Int) -> HTMLCanvasElement {
  sheet = new_sheet(width, height)
  sheet.put_image_data(ImageData(Uint8ClampedArray(pixels), width), 0, 0)
  sheet.canvas
}

pub fn trace_line(pen: Pen, points: [Point]) {
  pen.move_to(points[0].x, points[0].y)
  for point in points[1..] { pen.line_to(point.x, point.y) }
}

pub fn fill_oval(pen: Pen, center: Point, long: F64, short: F64, angle: F64, color: Str) {
  pen.fill_style = color
  pen.begin_path()
  pen.ellipse(center.x, center.y, long, short, angle, 0, tau)
  pen.fill()
}

pub fn fill_circle(pen: Pen, center: Point, radius: F64, color: Str) {
  fill_oval(pen, center, radius, radius, 0.0, color)
}

pub fn stroke_ring(pen: Pen, center: Point, radius: F64) {
  pen.begin_path()
  pen.arc(center.x, center.y, radius, 0, tau)
  pen.stroke()
}

// Draws with the origin moved to `origin`, the x axis along `angle`, and one unit as `size`.
pub fn placed(pen: Pen, origin: Point, angle: F64, size: F64, draw: fn()) {
  pen.save()
  pen.translate(origin.x, origin.y)
  pen.rotate(angle)
  pen.scale(size, size)
  draw()
  pen.restore()
}
