// What each kind of texture looks like.
import extra/perlin
import ./light { Pixel, Rgb }
import ./textures { Ramp, Texture }
import ./tiles { Tile }

pub fn render(texture: Texture) -> Tile<Rgb> {
  claim result.size == texture.size

  tiles.filled_by(texture.size, (x, y) => color_at(texture, x, y))
}

// Returns the color at the center of a pixel, which may be outside the tile. The coordinates aren't
// wrapped: the pattern repeats because all of its noise does.
pub fn color_at(texture: Texture, x: Int, y: Int) -> Rgb {
  cells_per_pixel = F64(texture.period) / F64(texture.size)
  point = Point { x: (F64(x) + 0.5) * cells_per_pixel, y: (F64(y) + 0.5) * cells_per_pixel }
  shade = match texture.kind {
    :clouds => clouds(texture, point)
  }

  blend(texture.ramp, shade)
}

// A position in cells, so that a tile is `period` wide.
data Point { x: F64, y: F64 }

// One of the noises that a pattern is made of. Those with different ids are unrelated.
data Layer {
  id: u64,
  scale: Int = 1,  // How many of this layer's cells fit across one of the texture's.
  octaves: perlin.Octaves = 1,
  gain: F64 = 0.5,
}

// Returns a value from -1 to 1, which repeats with the tile.
fn noise(texture: Texture, point: Point, layer: Layer) -> F64 {
  source = perlin.Noise {
    grid_spacing: 1.0,
    seed: texture.seed *% 16 +% layer.id,
    kind: :tiled(texture.period * layer.scale),
    octaves: layer.octaves,
    gain: layer.gain,
  }

  source.sample(point.x * F64(layer.scale), point.y * F64(layer.scale))
}

// Nudges a point by noise, which bends straight lines and hides the noise's grid.
fn warp(texture: Texture, point: Point, strength: F64, octaves: perlin.Octaves) -> Point {
  Point {
    x: point.x + strength * noise(texture, point, Layer { id: 0, octaves }),
    y: point.y + strength * noise(texture, point, Layer { id: 1, octaves }),
  }
}

// Rises smoothly from 0 at `low` to 1 at `high`.
fn smoothstep(low: F64, high: F64, value: F64) -> F64 {
  t = ((value - low) / (high - low)).clamp(0.0, 1.0)
  t * t * (3.0 - 2.0 * t)
}

// Open sky, with soft banks of cloud.
fn clouds(texture: Texture, point: Point) -> F64 {
  drifted = warp(texture, point, 0.25, 2)
  smoothstep(-0.15, 0.35, noise(texture, drifted, Layer { id: 2, octaves: 6, gain: 0.55 }))
}

// Picks a color from the ramp, whose ends are at shades 0 and 1. Beyond an end, it's that end's
// color. This blends in sRGB, as the gradients in a painting program do.
fn blend(ramp: Ramp, shade: F64) -> Rgb {
  position = shade.clamp(0.0, 1.0) * F64(ramp.size - 1)
  index = position.floor().to_int_clamped(0, ramp.size - 2)
  (low, high, t) = (ramp[index], ramp[index + 1], position - F64(index))
  Rgb.from_srgb(
    mix(low.red, high.red, t),
    mix(low.green, high.green, t),
    mix(low.blue, high.blue, t),
  )
}

fn mix(low: u8, high: u8, t: F64) -> F64 { F64(low) + (F64(high) - F64(low)) * t }
