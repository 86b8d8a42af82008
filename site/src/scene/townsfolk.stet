// How a person looks.
import shading { Rgb, Vec2, abs, fract, random, sin, srgb, vec2 }
import ./brush { Brush }
import ./shapes { box, circle, line, oval, taper }

// No coat is gold, blue or scarlet, since those colors mean something.
const coats: [Rgb; 8] = [
  srgb(0xf28b82), srgb(0xf7efe0), srgb(0xb78be0), srgb(0x7fd1a8),
  srgb(0xf5a3c7), srgb(0xe8794a), srgb(0xa9c46c), srgb(0xc9577e),
]

const skins: [Rgb; 4] = [srgb(0xffdcc0), srgb(0xf0b88e), srgb(0xc98b5e), srgb(0x94603e)]
const hairs: [Rgb; 4] = [srgb(0x3b2a2a), srgb(0x7a4526), srgb(0xc4622d), srgb(0xd8d2cc)]
const ink = srgb(0x2a2030)

// `facing` runs from -1 for left to 1 for right. `stride` is the angle that the legs have reached
// in their cycle.
pub data Person { looks: Looks, facing: F32 = 0, stride: F32 = 0, mood: Mood = :hopeful }

pub type Mood = hopeful | delighted | glum

pub type Hat = bare | bun | straw | pointed | top_hat

pub data Looks { coat: Rgb, trim: Rgb, skin: Rgb, hair: Rgb, hat: Hat, girth: F32 }

// A number from 0 to 1 that's always the same for one question about one walker.
pub fn quirk(walker: Int, question: Int) -> F32 { random(walker * 16 + question) }

fn pick<T: Copy>(choices: [T], luck: F32) -> T {
  choices[(luck * F32(choices.size)).floor().to_int_clamped(0, choices.size - 1)]
}

pub fn Looks.of(walker: Int) -> Looks {
  Looks {
    coat: pick(coats, quirk(walker, 0)),
    trim: pick(coats, quirk(walker, 1)),
    skin: pick(skins, quirk(walker, 2)),
    hair: pick(hairs, quirk(walker, 3)),
    hat: pick([Hat.bare, Hat.bun, Hat.straw, Hat.pointed], quirk(walker, 4)),
    girth: 0.6 + quirk(walker, 5) * 0.25,
  }
}

pub fn Person.paint(self, edit brush: Brush, at: Vec2) {
  // People stay easy to see after dark, but the disappointed are drawn drab.
  brush.light = brush.light.mix(shading.white, 0.45)
  if @mood == :glum { brush.light *= shading.rgb(0.42, 0.46, 0.6) }
  brush.shadow(oval(at, 0, 0, 1, 0.35), 0.2)
  swing = sin(@stride)
  brush.fill(min(@leg(at, -0.26, swing), @leg(at, 0.26, -swing)), srgb(0xb9a9a8))

  body = at - vec2(at.y * @facing * 0.06, abs(swing) * 0.14)
  coat = taper(body, 0.9, 2.1, @looks.girth - 0.1, 0.3) - 0.2
  brush.fill(coat, @looks.coat * (0.85 - body.x * 0.25))
  @paint_arms(edit brush, body, swing)
  brush.fill(box(body, 0, 2.2, 0.52, 0.16, 0.15), @looks.trim)
  @paint_head(edit brush, body - vec2(0, if @mood == :glum { 2.65 } else { 2.9 }))
}

fn Person.leg(self, at: Vec2, hip_x: F32, swing: F32) -> F32 {
  foot = vec2(hip_x + swing * @facing * 0.5, 0.15 + max(swing, 0) * 0.3)
  line(at, vec2(hip_x, 1), foot, 0.16)
}

fn Person.paint_arms(self, edit brush: Brush, at: Vec2, swing: F32) {
  mirrored = vec2(abs(at.x), at.y)
  hand = if @mood == :delighted {
    vec2(0.98, 3.1)
  } else {
    vec2(@looks.girth + 0.15, 1.25 - swing * shading.sign(at.x) * 0.2)
  }

  brush.fill(line(mirrored, vec2(0.45, 2), hand, 0.16), @looks.coat * 0.65)
  brush.fill(circle(mirrored, hand.x, hand.y, 0.17), @looks.skin)
}

fn Person.paint_head(self, edit brush: Brush, at: Vec2) {
  face = at - vec2(@facing * 0.2, 0)
  brush.fill(circle(at, 0, 0.06, 0.72), @looks.hair)
  brush.fill(oval(face, 0, -0.13, 0.56, 0.5), @looks.skin)
  brush.fill(circle(vec2(abs(face.x - @facing * 0.1), face.y), 0.22, -0.08, 0.085), ink)
  mouth = vec2(face.x - @facing * 0.1, face.y + 0.33)
  match @mood {
    :hopeful => {}
    :delighted => brush.fill(max(circle(mouth, 0, 0.06, 0.22), mouth.y - 0.06), ink)
    :glum => brush.fill(max(abs(circle(mouth, 0, -0.2, 0.22)) - 0.04, -0.12 - mouth.y), ink)
  }

  match @looks.hat {
    :bare => {}
    :top_hat =>
      brush.fill(min(oval(at, 0, 0.5, 0.9, 0.15), taper(at, 0.5, 1.7, 0.45, 0.58)), @looks.coat)
    :bun => brush.fill(circle(at, @facing * -0.3, 0.85, 0.32), @looks.hair)
    :straw =>
      brush.fill(min(oval(at, 0, 0.45, 1.05, 0.2), box(at, 0, 0.72, 0.52, 0.3, 0.22)), @looks.trim)
    :pointed => brush.fill(
      taper(at, 0.48, 1.6, 0.55, 0),
      @looks.trim * (0.7 + 0.3 * shading.step(0.5, fract(at.y * 2.5 + at.x))),
    )
  }
}
