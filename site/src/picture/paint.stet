// The poster's inks, and short ways to put them on a canvas.
import browser
import math { tau }
import ./lens { Pixel }

pub type Pen = CanvasRenderingContext2D

pub const ink = "#22060a"
pub const oxblood = "#4d0c14"
pub const crimson = "#8f1420"
pub const scarlet = "#d4202a"
pub const brass = "#b47c26"
pub const gold = "#f6c244"
pub const cream = "#fff1cf"
pub const copper = "#b85a2b"
pub const wood = "#5d2714"

// `outline` is in the notation of an SVG path.
pub fn shape(pen: Pen, color: Str, outline: Str) {
  pen.fill_style = color
  pen.fill(Path2D(outline))
}

pub fn line(pen: Pen, color: Str, width: F64, path: Str) {
  pen.stroke_style = color
  pen.line_width = width
  pen.stroke(Path2D(path))
}

// A shape over a line of ink, which is `edge` wide and follows the same outline.
pub fn outlined(pen: Pen, color: Str, edge: F64, outline: Str) {
  line(pen, ink, edge, outline)
  shape(pen, color, outline)
}

// A line over a line of ink, which is `edge` wider.
pub fn outlined_line(pen: Pen, color: Str, width: F64, edge: F64, path: Str) {
  line(pen, ink, width + edge, path)
  line(pen, color, width, path)
}

// Strokes the path that has been traced so far.
pub fn stroke(pen: Pen, color: Str, width: F64) {
  pen.stroke_style = color
  pen.line_width = width
  pen.stroke()
}

// Fills all that `trace` adds to the path at once, which is far quicker than filling each part.
pub fn traced(pen: Pen, color: Str, trace: fn()) {
  pen.begin_path()
  trace()
  pen.fill_style = color
  pen.fill()
}

pub fn trace_line(pen: Pen, from: Pixel, to: Pixel) {
  pen.move_to(from.x, from.y)
  pen.line_to(to.x, to.y)
}

pub fn trace_dot(pen: Pen, at: Pixel, radius: F64) {
  pen.move_to(at.x + radius * at.scale, at.y)
  pen.arc(at.x, at.y, radius * at.scale, 0, tau)
}

// A four-pointed star, which swells and fades once for each whole number that `cycle` passes.
pub fn trace_glint(pen: Pen, at: Pixel, cycle: F64) {
  size = 90.0 * ((cycle * tau).cos() - 0.9)
  if size <= 0.0 { return }
  pen.move_to(at.x, at.y - size)
  for (x, y) in [(size, 0.0), (0.0, size), (-size, 0.0), (0.0, -size)] {
    pen.quadratic_curve_to(at.x, at.y, at.x + x, at.y + y)
  }
}

pub fn box(pen: Pen, color: Str, x: F64, y: F64, width: F64, height: F64, corner: F64 = 0.0) {
  pen.fill_style = color
  pen.begin_path()
  pen.round_rect(x, y, width, height, corner)
  pen.fill()
}

pub fn oval(pen: Pen, color: Str, x: F64, y: F64, radius_x: F64, radius_y: F64) {
  pen.fill_style = color
  pen.begin_path()
  pen.ellipse(x, y, radius_x, radius_y, 0, 0, tau)
  pen.fill()
}

pub fn disc(pen: Pen, color: Str, x: F64, y: F64, radius: F64) {
  oval(pen, color, x, y, radius, radius)
}

// A soft light. `tint` is its red, green and blue, as in "255 200 90".
pub fn glow(pen: Pen, tint: Str, strength: F64, x: F64, y: F64, radius: F64) {
  light = pen.create_radial_gradient(x, y, 0, x, y, radius)
  light.add_color_stop(0, "rgb({tint} / {strength.to_fixed(3)})")
  light.add_color_stop(1, "rgb({tint} / 0)")
  pen.fill_style = light
  pen.fill_rect(x - radius, y - radius, radius * 2.0, radius * 2.0)
}

// Colors that blend evenly from one height of the picture to another.
pub fn fade(pen: Pen, from: F64, to: F64, colors: [Text]) -> CanvasGradient {
  gradient = pen.create_linear_gradient(0, from, 0, to)
  for index, color in colors {
    gradient.add_color_stop(F64(index) / F64(colors.size - 1), color)
  }

  gradient
}

// Begins a path around these corners, for the caller to fill, stroke or clip to.
pub fn polygon(pen: Pen, corners: [Pixel]) {
  pen.begin_path()
  for corner in corners { pen.line_to(corner.x, corner.y) }

  pen.close_path()
}

// Whatever `draw` changes about the pen is put back afterward.
pub fn apart(pen: Pen, draw: fn()) {
  pen.save()
  draw()
  pen.restore()
}

// Draws with the origin at a pixel, and at that pixel's scale.
pub fn at(pen: Pen, pixel: Pixel, draw: fn()) {
  apart(pen, () => {
    pen.translate(pixel.x, pixel.y)
    pen.scale(pixel.scale, pixel.scale)
    draw()
  })
}

// Draws light, which adds to what's behind it.
pub fn shining(pen: Pen, draw: fn()) {
  apart(pen, () => {
    pen.global_composite_operation = :lighter
    draw()
  })
}

// The color that's `share` of the way between two others, each given as red, green and blue.
pub fn mix(from: (F64, F64, F64), to: (F64, F64, F64), share: F64) -> Text {
  channels = [blend(from.0, to.0, share), blend(from.1, to.1, share), blend(from.2, to.2, share)]
  "rgb({channels.map(channel => channel.to_fixed(0)).join(" ")})"
}

pub fn blend(from: F64, to: F64, share: F64) -> F64 { from + (to - from) * share }
