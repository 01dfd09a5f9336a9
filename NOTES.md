# Notes

## Rules that must always hold
1. A texture repeats with no seam, at every mip level.
2. Any coordinate, even a negative one, samples the pixel of the tile at that coordinate modulo the
   tile's size.
3. Each mip level is half the size of the one above it, down to one pixel.
4. No two levels overlap in the atlas or on a page, counting their padding, and none sticks out.
5. A level's padding is copied from its opposite edge. Padding that's wider than the level goes on
   repeating it.
6. The index says where each level really is in the atlas or the pages that are beside it.
7. The same list and options always give the same files. A texture's look depends only on its kind,
   size, period, colors and seed, and stays the same from one version of the builder to the next,
   since games ship it.
8. A level and its padding have the same pixels with `--max-size`, `--power-of-two`, both or
   neither.
9. With `--max-size`, every level is on exactly one page, with the rest of its texture and its
   group, and no page is wider or taller than the limit, even after any rounding up.
10. A list that builds with one limit builds with every higher one, given the same other options.
11. With `--power-of-two`, both sides of every saved picture are powers of two.
12. A save removes only the pictures that the old index described and the new one doesn't. An index
    describes none unless it passes the checks below, as every one that the builder ever wrote does.
13. A save never removes or replaces the list, even at any depth in .atlas-drafts. The list is the
    file that LIST leads to, under any of its hard links.

## Other rules that a user would notice
### The list
- A comment takes a whole line, since a color also begins with #. After a texture's colors, a word
  such as `#bad` or `#123` is one more color.
- Any Unicode space separates words, a line ends with LF, CR LF or CR, and a byte-order mark at the
  start of any line is ignored.
- Names of textures and of groups are compared byte for byte. A group may have a texture's name, and
  that doesn't put the texture in it.
- A list with no textures is refused. So is an empty group name, and so are two groups on a line,
  even equal ones.

### Pictures and pages
- The box filter is 3 by 3, centered on the 2 by 2 pixels that it replaces.
- Mip levels are averaged in linear light, and the PPM is in sRGB. So a game should load it as sRGB.
- The padding may be up to 16,384 pixels. Without `--max-size`, an atlas has no limit but memory.
- If the atlas without `--max-size` is within the limit, it's the one page, with the same places.
  Otherwise the pages don't depend on the list's order, and are numbered by their first names.
- Small textures fill the room beside large ones. The pages are few, but may not be the fewest.
  A group that only fits as a lower limit lays it out may have its page to itself.
- A texture or group whose own atlas is within the limit is never refused. A refusal comes before
  any rendering, and the limit that it suggests may not be the lowest that works.
- The summary's count of pages has commas, as its count of levels does, but its limit has none.
- The index is sorted by name, and then by level.

### Saving
- A save is refused, and changes nothing, if a file to be replaced or removed is a symbolic link, or
  one that the user may not write. The folder itself may be a link. A link gets the same one line
  and exit code 3 wherever it leads, even to the list.
- A save writes its files in .atlas-drafts first. If it's killed, the next save clears that away. A
  symbolic link to the list isn't the list, so one in there is cleared away like the rest.
- A save that's cut short leaves whole pictures, old or new. It may leave no index, but never one
  beside a picture that's wrong or missing. The next index is then a new file, with the usual
  permissions, and that save leaves any old pages that it doesn't replace.
- Two runs into one folder take turns to save.
- An old index describes its pictures if all of these hold, and otherwise describes nothing. Nothing
  else is checked, and a save over one that describes nothing goes ahead.
  - The user may read it, and it's UTF-8. Blank lines, those that begin with #, and a byte-order
    mark at its start are ignored. A line ends with LF or CR LF.
  - It has an `atlas` line, or else a `pages` line and then a `page` line for each page, in order
    from 0. All the rest are `tile` lines, in any order.
  - Each line has just the words that README.md shows, with ASCII white space between them. Each
    number is only digits, and at most 2^56. A tile's page is one of those listed.
  - Its padding is one that `--padding` allows, and each picture has a tile.
  - Each texture has exactly one line for each level, from level 0, whose size is one that a list
    allows, halving down to 1. They're all on one picture.
  - Each level lies inside its picture, with its padding.
