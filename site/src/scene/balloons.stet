// The white balloon that a swayed townsperson carries.
import shading { Vec2, sin, smoothstep, srgb, vec2 }
import ./brush { Brush }
import ./cast { Actor }
import ./shapes { line, oval, taper }

// This is where the balloon floats, from its carrier's feet. It's on their left, since a cake is
// held on their right.
pub const offset = vec2(-1.4, 5.6)

// It goes wherever its carrier does, and hops and fades with them.
pub fn carried_by(carrier: Actor) -> Actor { Actor { ..carrier, subject: :balloon } }

pub fn paint(edit brush: Brush, at: Vec2) {
  middle = offset + vec2(sin(brush.seconds * 2) * 0.12, 0)
  brush.shine(line(at, vec2(-0.85, 1.3), middle, 0.05), srgb(0xffffff), 0.8)

  from_middle = at - middle
  skin = min(oval(from_middle, 0, 0, 0.85, 1), taper(from_middle, -1.25, -0.9, 0.2, 0.05))

  // A dark rim keeps each one distinct in a crowd of them.
  brush.shine(skin - 0.1, srgb(0x2a2030), 0.6)
  shade = smoothstep(0.6, 1.6, (from_middle - vec2(-0.25, 0.35)).length())
  brush.shine(skin, srgb(0xffffff) * (1 - shade * 0.4))
}
