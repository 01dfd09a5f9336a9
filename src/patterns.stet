// What each kind of texture looks like.
import math { tau }
import random
import extra/perlin
import ./light { Pixel, Rgb }
import ./textures { Ramp, Texture }
import ./tiles { Tile }

pub fn render(texture: Texture) -> Tile<Rgb> {
  claim result.size == texture.size
  claim every y in 0..result.size {
    every x in 0..result.size { identical(result.rows[y][x], color_at(texture, x, y)) }
  }

  tiles.filled_by(texture.size, (x, y) => color_at(texture, x, y))
}

// Returns the color at the center of a pixel, which may be outside the tile. The coordinates aren't
// wrapped: the pattern repeats because all of its noise does.
pub fn color_at(texture: Texture, x: Int, y: Int) -> Rgb {
  cells_per_pixel = F64(texture.period) / F64(texture.size)
  point = Point { x: (F64(x) + 0.5) * cells_per_pixel, y: (F64(y) + 0.5) * cells_per_pixel }
  shade = match texture.kind {
    :stone => stone(texture, point)
    :moss => moss(texture, point)
    :sand => sand(texture, point)
    :clouds => clouds(texture, point)
  }

  blend(texture.ramp, shade)
}

// Renaming a texture never redraws it.
pub proof fn name_is_ignored(texture: Texture, name: Text, x: Int, y: Int) {
  claim identical(color_at(Texture { ..texture, name }, x, y), color_at(texture, x, y))
}

// Nor does moving it to another group.
pub proof fn group_is_ignored(texture: Texture, group: Text?, x: Int, y: Int) {
  claim identical(color_at(Texture { ..texture, group }, x, y), color_at(texture, x, y))
}

// A position in cells, so that a tile is `period` wide.
data Point { x: F64, y: F64 }

// One of the noises that a pattern is made of. Those with different ids are unrelated.
data Layer {
  id: u64,
  scale: Int = 1,  // How many of this layer's cells fit across one of the texture's.
  octaves: perlin.Octaves = 1,
  gain: F64 = 0.5,
}

// Returns a value from -1 to 1, which repeats with the tile.
fn noise(texture: Texture, point: Point, layer: Layer) -> F64 {
  source = perlin.Noise {
    grid_spacing: 1.0,
    seed: texture.seed *% 16 +% layer.id,
    kind: :tiled(texture.period * layer.scale),
    octaves: layer.octaves,
    gain: layer.gain,
  }

  source.sample(point.x * F64(layer.scale), point.y * F64(layer.scale))
}

// Nudges a point by noise, which bends straight lines and hides the noise's grid.
fn warp(texture: Texture, point: Point, strength: F64, octaves: perlin.Octaves) -> Point {
  Point {
    x: point.x + strength * noise(texture, point, Layer { id: 0, octaves }),
    y: point.y + strength * noise(texture, point, Layer { id: 1, octaves }),
  }
}

// Rises smoothly from 0 at `low` to 1 at `high`.
fn smoothstep(low: F64, high: F64, value: F64) -> F64 {
  t = ((value - low) / (high - low)).clamp(0.0, 1.0)
  t * t * (3.0 - 2.0 * t)
}

// Cobbles, each with a shade of its own, set in dark mortar and lit from the top left.
fn stone(texture: Texture, point: Point) -> F64 {
  bent = warp(texture, point, 0.16, 4)
  (nearest, second_distance) = nearest_site(texture, bent)
  to_border = second_distance - nearest.distance
  bevel = 1.0 - smoothstep(0.05, 0.4, to_border)
  lit = bevel * (nearest.offset.x + nearest.offset.y)
  mottle = noise(texture, point, Layer { id: 2, scale: 3, octaves: 5, gain: 0.75 })
  cobble = 0.42 + 0.3 * nearest.shade + 0.3 * lit - 0.08 * bevel
  0.04 + cobble * smoothstep(0.02, 0.12, to_border) + 0.45 * mottle
}

// The center of a cobble, as it's seen from some point.
data Site { offset: Point, distance: F64, shade: F64 }

// Returns the nearest site, and the distance to the next one. Each cell has one site. This is
// cellular noise, but perlin's own doesn't repeat, so here the cells wrap around.
fn nearest_site(texture: Texture, point: Point) -> (Site, F64) {
  (home_x, home_y) = (cell_of(point.x), cell_of(point.y))
  var nearest = site_in(texture, home_x, home_y, point), second_distance = F64.infinity()
  for y in home_y - 1..=home_y + 1 {
    for x in home_x - 1..=home_x + 1 {
      if x == home_x and y == home_y { continue }
      site = site_in(texture, x, y, point)
      second_distance = min(second_distance, max(site.distance, nearest.distance))
      if site.distance < nearest.distance { nearest = site }
    }
  }

  (nearest, second_distance)
}

fn cell_of(position: F64) -> Int { position.floor().to_int() else panic("noise is finite") }

// A site keeps away from its cell's sides, so that the nearest is never more than one cell away.
fn site_in(texture: Texture, x: Int, y: Int, seen_from: Point) -> Site {
  cell = tiles.wrap(y, texture.period) * texture.period + tiles.wrap(x, texture.period)
  var rng = random.new(texture.seed *% 0x9e37_79b9_7f4a_7c15 +% u64(cell))
  offset = Point {
    x: F64(x) + 0.18 + 0.64 * rng.float() - seen_from.x,
    y: F64(y) + 0.18 + 0.64 * rng.float() - seen_from.y,
  }

  Site { offset, distance: (offset.x * offset.x + offset.y * offset.y).sqrt(), shade: rng.float() }
}

// Broad patches, broken into cushions by dark creases, and covered with fine tufts.
fn moss(texture: Texture, point: Point) -> F64 {
  patches = noise(texture, point, Layer { id: 2, octaves: 3 })
  cushions =
    noise(texture, warp(texture, point, 0.2, 4), Layer { id: 3, scale: 2, octaves: 2 }).abs()
  tufts = noise(texture, point, Layer { id: 4, scale: 13, octaves: 3, gain: 0.9 })
  0.16 + 0.4 * patches + 0.8 * cushions.sqrt() + 0.5 * tufts
}

// Wind ripples, each with a long slope and a steep one, under a fine grain.
fn sand(texture: Texture, point: Point) -> F64 {
  meander = noise(texture, point, Layer { id: 2, octaves: 2, gain: 0.4 })

  // The tile only repeats if a whole number of ripples crosses a cell in each direction.
  phase = tau * (point.x + 3.0 * point.y + 1.6 * meander)
  ripple = (phase + 0.6 * phase.sin()).sin()
  depth = 0.22 + 0.25 * noise(texture, point, Layer { id: 3 })
  grain = noise(texture, point, Layer { id: 4, scale: 29, octaves: 2, gain: 1.0 })
  0.55 + depth * ripple + 0.35 * grain
}

// Open sky, with soft banks of cloud.
fn clouds(texture: Texture, point: Point) -> F64 {
  drifted = warp(texture, point, 0.25, 2)
  smoothstep(-0.15, 0.35, noise(texture, drifted, Layer { id: 2, octaves: 6, gain: 0.55 }))
}

// Picks a color from the ramp, whose ends are at shades 0 and 1. Beyond an end, it's that end's
// color. This blends in sRGB, as the gradients in a painting program do.
fn blend(ramp: Ramp, shade: F64) -> Rgb {
  position = shade.clamp(0.0, 1.0) * F64(ramp.size - 1)
  index = position.floor().to_int_clamped(0, ramp.size - 2)
  (low, high, t) = (ramp[index], ramp[index + 1], position - F64(index))
  Rgb.from_srgb(
    mix(low.red, high.red, t),
    mix(low.green, high.green, t),
    mix(low.blue, high.blue, t),
  )
}

fn mix(low: u8, high: u8, t: F64) -> F64 { F64(low) + (F64(high) - F64(low)) * t }
