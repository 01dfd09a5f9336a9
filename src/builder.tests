import ./textures { Kind, Ramp }

test "every level of every texture is in the atlas once" {
  list = textures.parse_list("a clouds 2 1 red blue\nb clouds 8 2 tan green\nc clouds 1 1 red tan")
  expect build(list, 1).entries.map(entry => "{entry.name}{entry.level}:{entry.size}").join(" ")
    == "b0:8 b1:4 a0:2 b2:2 a1:1 b3:1 c0:1"
}

type Halvings = Int where 0 <= it <= 5

test "no texture has a seam" (kind: Kind, halvings: Halvings, cells: u8, ramp: Ramp, seed: u64) {
  size = 1 << halvings
  texture = Texture { name: "a", kind, size, period: 1 + Int(cells) % size, ramp, seed }
  expect build([texture], 1).entries.size == halvings + 1
}

test "a tile that's cut from a larger one is refused" {
  kind = each(Kind.all)
  texture = textures.parse_list("rock {kind.name} 16 2 black white")[0]
  larger = Texture { ..texture, size: 32, period: 4 }
  corner = tiles.filled_by(16, (x, y) => patterns.color_at(larger, x, y))
  expect checked_sprites(texture, corner) fails SeamFound { name: "rock", level: 0 }
}
