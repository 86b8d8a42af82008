// Paints one pixel of a figure, as a stack of flat shapes from back to front.
import shading { Rgb, Rgba, black, smoothstep, transparent }

// `blur` is the width of a pixel in the figure's own units, and `light` is the light that falls on
// it. `seconds` is the time, for things that move. `paint` is premultiplied by its alpha.
pub data Brush { blur: F32, light: Rgb, seconds: F32, paint: Rgba = transparent }

// How much of the pixel a shape covers.
pub fn Brush.cover(self, shape: F32) -> F32 { smoothstep(@blur, -@blur, shape) }

pub fn Brush.fill(edit self, shape: F32, color: Rgb) { @shine(shape, color * @light) }

// Paints a shape that's as bright by night as by day.
pub fn Brush.shine(edit self, shape: F32, color: Rgb, opacity: F32 = 1) {
  @paint = @paint.mix(color.opaque(), @cover(shape) * opacity)
}

pub fn Brush.shadow(edit self, shape: F32, softness: F32) {
  @paint = @paint.mix(black.opaque(), smoothstep(softness, -softness, shape) * 0.45)
}
