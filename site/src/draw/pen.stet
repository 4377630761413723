// A canvas's pen, with a call for each of the few shapes that everything is drawn from.
import browser
import math { tau }
import ./layout { Camera, Point }

pub data Pen { context: CanvasRenderingContext2D }

// Clears a canvas and fits its pixels to the screen's.
pub fn Pen.begin(canvas: HTMLCanvasElement, camera: Camera) -> Pen? {
  ratio = min(window.device_pixel_ratio, 2.5)
  width = (camera.width * ratio).round().to_int_clamped(1, 16384)
  height = (camera.height * ratio).round().to_int_clamped(1, 16384)
  if canvas.width != width { canvas.width = width }
  if canvas.height != height { canvas.height = height }

  context = try canvas.get_context("2d")
  context.reset_transform()
  context.clear_rect(0, 0, width, height)
  context.scale(ratio, ratio)
  context.translate(camera.origin.x, camera.origin.y)
  context.scale(camera.scale, camera.scale)
  context.line_cap = :round
  context.line_join = :round
  Pen { context }
}

// Draws with the origin moved to a point. Any other change to the pen ends with the drawing too.
pub fn Pen.at(self, origin: Point, draw: fn()) {
  @context.save()
  @context.translate(origin.x, origin.y)
  draw()
  @context.restore()
}

pub fn Pen.rotate(self, angle: F64) { @context.rotate(angle) }

pub fn Pen.scale(self, x: F64, y: F64) { @context.scale(x, y) }

pub fn Pen.fade(self, opacity: F64) {
  @context.global_alpha = @context.global_alpha * opacity.clamp(0.0, 1.0)
}

// Each of these shapes returns the pen, ready for `fill` or `stroke`.
pub fn Pen.oval(self, center: Point, radius_x: F64, radius_y: F64) -> Pen {
  @context.begin_path()
  @context.ellipse(center.x, center.y, radius_x, radius_y, 0, 0, tau)
  self
}

pub fn Pen.circle(self, center: Point, radius: F64) -> Pen { @oval(center, radius, radius) }

pub fn Pen.arc(self, center: Point, radius: F64, from: F64, to: F64) -> Pen {
  @context.begin_path()
  @context.arc(center.x, center.y, radius, from, to)
  self
}

pub fn Pen.box(self, center: Point, width: F64, height: F64, corner: F64 = 0.0) -> Pen {
  @context.begin_path()
  @context.round_rect(center.x - width / 2.0, center.y - height / 2.0, width, height, corner)
  self
}

pub fn Pen.path(self, points: [Point]) -> Pen {
  @context.begin_path()
  for point in points { @context.line_to(point.x, point.y) }
  self
}

pub fn Pen.fill(self, color: Str) {
  @context.fill_style = color
  @context.fill()
}

// Fills the shape with one color at the center, which shades to another at the radius.
pub fn Pen.shade(self, center: Point, radius: F64, inner: Str, outer: Str) {
  gradient = @context.create_radial_gradient(center.x, center.y, 0, center.x, center.y, radius)
  gradient.add_color_stop(0, inner)
  gradient.add_color_stop(1, outer)
  @context.fill_style = gradient
  @context.fill()
}

pub fn Pen.stroke(self, color: Str, width: F64) {
  @context.stroke_style = color
  @context.line_width = width
  @context.stroke()
}

pub fn Pen.clip(self) { @context.clip() }

// Leaves the shape out of all that's drawn next.
pub fn Pen.clip_outside(self) {
  @context.rect(-100, -100, 200, 200)
  @context.clip(:evenodd)
}

// Browsers round tiny fonts, so this writes large and scales the result down.
pub fn Pen.write(self, words: Str, center: Point, size: F64, color: Str) {
  @at(center, () => {
    @scale(size / 100.0, size / 100.0)
    @context.font = "700 100px ui-rounded, system-ui, sans-serif"
    @context.text_align = :center
    @context.fill_style = color
    @context.fill_text(words, 0, 36)
  })
}
