// Shapes are cut out of quads by their distance from the pixel, which is negative inside them.
import gpu
import graphics { RenderPass }
import shading { Quad, Rgb, Rgba, Vec2, saturate, transparent }
import ./light { Light }

// Draws each item on its quad. `paint` gives its premultiplied colour at a place on the land.
pub fn paint_each<T: Plain>(
  edit pass: RenderPass,
  items: gpu.Buffer<T>,
  light: Light,
  quad: pure fn(T) -> Quad,
  paint: pure fn(T, Vec2, Light) -> Rgba,
) {
  pass.draw_quads(
    items,
    :premultiplied,
    quad,
    (pixel, item) => paint(item, pixel.position_2d(), light),
  )
}

// One pixel that's painted over, shape by shape. `pixel` is its width, and `paint` is
// premultiplied.
pub data Brush { pixel: F32, paint: Rgba = transparent }

pub fn Brush.fill(edit self, distance: F32, color: Rgb, opacity: F32 = 1) {
  @paint = @paint.mix(color.opaque(), coverage(distance, @pixel) * opacity)
}

// How much of a pixel a shape covers.
pub fn coverage(distance: F32, pixel: F32) -> F32 { saturate(0.5 - distance / pixel) }

pub fn box(at: Vec2, half_size: Vec2, rounding: F32 = 0) -> F32 {
  beyond = at.abs() - half_size + rounding
  beyond.max(Vec2.zero()).length() + min(max(beyond.x, beyond.y), 0) - rounding
}

pub fn line(at: Vec2, from: Vec2, to: Vec2) -> F32 {
  along = saturate((at - from).dot(to - from) / max((to - from).length_squared(), 0.0001))
  (at - from.mix(to, along)).length()
}
