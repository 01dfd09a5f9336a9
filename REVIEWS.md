# Reviews

## 2027-01-07, at 76a3457
Two small bugs, both in what a save removes. I found none in the pictures, the index or
`--power-of-two`. Below, list.txt is:

    wall stone 64 4 black white
    floor sand 64 4 tan white seed=3

### Bugs
1. **An old index with an impossible line still gets its pictures removed.**
   - Input: run `atlas list.txt out --max-size 104`, add the line `tile wall 99 5000 5000 63 0` to
     out/atlas.txt, and run `atlas list.txt out`.
   - Right answer: atlas-0.ppm and atlas-1.ppm stay. NOTES.md says that an old index describes
     nothing "if it has a line that the builder couldn't have written there", and TICKET.md accepts
     that. No tile has a level 99 or a size of 63, or lies outside its page.
   - What it did: it removed both, and exited with 0. It did the same after a page's line was
     changed to `page 1 0 0`, after the padding was changed to 99999, and after a tile's line was
     repeated.
   - That can lose a picture that the builder never made. With a user's own atlas.ppm, and an
     atlas.txt of the two lines `atlas 640 480 0` and `tile hero 0 0 32 48`, a run with
     `--max-size 104` removed the picture.
2. **A list that's kept in the drafts folder is deleted.** Few users would keep it there.
   - Input: put the list at out/.atlas-drafts/list.txt, and run
     `atlas out/.atlas-drafts/list.txt out`.
   - Right answer: exit 2, with nothing changed. NOTES.md says that a list is refused if "a save
     would replace or remove" it, and README.md that it's never removed.
   - What it did: it saved the atlas, deleted the list without a word, and exited with 0.

### For the owner to decide
- **A new page replaces your own file of the same name,** though no index described it. With my own
  out/atlas-1.ppm beside a single atlas, `atlas list.txt out --max-size 104` overwrote it with no
  warning. README.md's "It leaves your other files alone" could be read as ruling that out.
- **With `--power-of-two`, a limit of 200 acts as 128** (the open question in NOTES.md).
  `wall stone 128 4 black white` builds with `--max-size 200`, and is refused once the option is
  added. Where a list does build, the summary still says "at most 200 by 200".
- **A higher limit can refuse a group that a lower one takes.** A group of tiles of 64, 64, 32, 8,
  8, 8, 8 and 4 pixels, with `--padding 4`, builds with `--max-size 149`, and "doesn't fit on a
  page" with 150. That was 1 of 1,200 random groups, and nothing is lost.
- **All the pages are in memory at once,** so `--max-size` doesn't bound the memory. 200 tiles of
  512, with `--max-size 1024 --power-of-two`, took 640 MB, and 600 MB of disk.

### What I tried
- About 2,200 random lists, each as an atlas and as pages, with and without `--power-of-two`, and
  read back by a separate checker: places, overlap, padding, equal pixels, black room, the smallest
  sizes, groups, the list's order, stale pages, and each refusal and the limit that it suggests.
- Every period of every kind up to size 128, periods of 2047 and 2048, ramps of 4,000 colors, 50,000
  textures, 6,667 pages and 3,000 mixed groups. None had a seam, or took over 10 s.
- The edges of each option, odd colors and names, byte-order marks, a list from a pipe, an index as
  the list, and damaged old indexes.
- Links, a pipe or a folder in a file's place, a full standard output, three runs at once (30
  times), and runs that were killed part of the way through (40 times).
- Not tried: files that the user may not read or write, since I ran as root, and the largest tile
  and padding, which need many gigabytes.
