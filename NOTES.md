# Notes

## Open questions about the spec
- **What is a "repetition period"?** It's read as the number of noise cells after which the pattern
  repeats, and the tile holds exactly one repeat. So a period of 4 makes a tile 4 stones across. It
  could also have meant a distance in pixels, with several repeats in a tile.
- **How wide is the box filter?** A box of 2 by 2 pixels never reaches an edge, so it would have
  nothing to wrap around. This box is 3 by 3, centered on the 2 by 2 pixels that it replaces, and so
  it takes in half a pixel on each side.
- **May a tile have any size?** Each level has to be half the one above, so a size that isn't a
  power of two is refused, and not rounded.
- **How large may a tile be?** The spec has no limit, but a tile is rendered in memory. A tile and
  its padding may each be up to 16,384 pixels, the largest texture that most graphics cards take.
- **Should an atlas have a limit too?** It has none but memory, and there's no warning when it's too
  large for a graphics card. `--padding 16384` needs 3 GB for each level. A side over 16,384 could
  be refused, but that would rule out the largest tile.
- **Should every seed give its own pattern?** Moss, sand and clouds ignore a seed's top four bits,
  so seeds that differ by a multiple of 2^60 look the same. Using those bits would redraw the
  textures that have such a seed, against rule 7, and refusing them would break their lists.
- **Are names that look alike the same name?** They're compared byte for byte, so `wall` with a
  zero-width space is another name than `wall`, and so are the two ways to encode `é`. Invisible
  characters could be refused, but Persian words and emoji need some of them.

## Rules that must always hold
1. A texture repeats with no seam, at every mip level.
2. Any coordinate, even a negative one, samples the pixel of the tile at that coordinate modulo the
   tile's size.
3. Each mip level is half the size of the one above it, down to one pixel.
4. No two levels overlap in the atlas, counting their padding, and none sticks out of it.
5. A level's padding is copied from its opposite edge.
6. The index says where each level really is in the atlas that's beside it.
7. A texture's look depends only on its kind, size, period, colors and seed, and stays the same from
   one version of the builder to the next, since games ship it.

## Other rules that a user would notice
- The same list and padding always give the same files. A texture's look doesn't depend on its name,
  on the other textures or on the padding.
- Mip levels are averaged in linear light, and the PPM is in sRGB. So a game should load it as sRGB.
- The atlas is only as large as its contents need, so its sides needn't be powers of two. Unused
  pixels are black.
- Padding that's wider than a level goes on repeating that level.
- The index is sorted by name, and then by level.
- In the list, a comment takes a whole line, since a color also begins with #. After a texture's
  colors, a word such as `#bad` or `#123` is one more color.
- In the list, any Unicode space separates words, a line ends with LF, CR LF or CR, and a byte-order
  mark at the start of any line is ignored.
- A list with no textures is refused, and so is one that the atlas's files would replace.
- A save is refused if either file is a symbolic link, or one that the user may not write. The
  folder itself may be a link.
- Both files keep their permissions when they're replaced.
- A save that's cut short leaves a whole picture, old or new, but may leave no index. The next
  index is then a new file, with the usual permissions.
- Two runs into one folder take turns to save.
