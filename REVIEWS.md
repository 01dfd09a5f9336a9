# Reviews

## 2027-01-07, at 76a3457
Two small bugs, both in what a save removes. I found none in the pictures, the index or
`--power-of-two`. Below, list.txt is:

    wall stone 64 4 black white
    floor sand 64 4 tan white seed=3

### Bugs
1. **An old index with an impossible line still gets its pictures removed.**
   - Input: run `atlas list.txt out --max-size 104`, add the line `tile wall 99 5000 5000 63 0` to
     out/atlas.txt, and run `atlas list.txt out`.
   - Right answer: atlas-0.ppm and atlas-1.ppm stay. NOTES.md says that an old index describes
     nothing "if it has a line that the builder couldn't have written there", and TICKET.md accepts
     that. No tile has a level 99 or a size of 63, or lies outside its page.
   - What it did: it removed both, and exited with 0. It did the same after a page's line was
     changed to `page 1 0 0`, after the padding was changed to 99999, and after a tile's line was
     repeated.
   - That can lose a picture that the builder never made. With a user's own atlas.ppm, and an
     atlas.txt of the two lines `atlas 640 480 0` and `tile hero 0 0 32 48`, a run with
     `--max-size 104` removed the picture.
2. **A list that's kept in the drafts folder is deleted.** Few users would keep it there.
   - Input: put the list at out/.atlas-drafts/list.txt, and run
     `atlas out/.atlas-drafts/list.txt out`.
   - Right answer: exit 2, with nothing changed. NOTES.md says that a list is refused if "a save
     would replace or remove" it, and README.md that it's never removed.
   - What it did: it saved the atlas, deleted the list without a word, and exited with 0.

### For the owner to decide
- **A new page replaces your own file of the same name,** though no index described it. With my own
  out/atlas-1.ppm beside a single atlas, `atlas list.txt out --max-size 104` overwrote it with no
  warning. README.md's "It leaves your other files alone" could be read as ruling that out.
- **With `--power-of-two`, a limit of 200 acts as 128** (the open question in NOTES.md).
  `wall stone 128 4 black white` builds with `--max-size 200`, and is refused once the option is
  added. Where a list does build, the summary still says "at most 200 by 200".
- **A higher limit can refuse a group that a lower one takes.** A group of tiles of 64, 64, 32, 8,
  8, 8, 8 and 4 pixels, with `--padding 4`, builds with `--max-size 149`, and "doesn't fit on a
  page" with 150. That was 1 of 1,200 random groups, and nothing is lost.
- **All the pages are in memory at once,** so `--max-size` doesn't bound the memory. 200 tiles of
  512, with `--max-size 1024 --power-of-two`, took 640 MB, and 600 MB of disk.

### What I tried
- About 2,200 random lists, each as an atlas and as pages, with and without `--power-of-two`, and
  read back by a separate checker: places, overlap, padding, equal pixels, black room, the smallest
  sizes, groups, the list's order, stale pages, and each refusal and the limit that it suggests.
- Every period of every kind up to size 128, periods of 2047 and 2048, ramps of 4,000 colors, 50,000
  textures, 6,667 pages and 3,000 mixed groups. None had a seam, or took over 10 s.
- The edges of each option, odd colors and names, byte-order marks, a list from a pipe, an index as
  the list, and damaged old indexes.
- Links, a pipe or a folder in a file's place, a full standard output, three runs at once (30
  times), and runs that were killed part of the way through (40 times).
- Not tried: files that the user may not read or write, since I ran as root, and the largest tile
  and padding, which need many gigabytes.

## 2027-01-07, at b98dae1
A second review of the same code, which looked where the first didn't. I found no new bug. Both of
the bugs above are still there.

### For the owner to decide
- **A group can be refused although it would fit.** 32 tiles of 128 in one group, with
  `--max-size 1024 --padding 8`, get "doesn't fit on a page", and 1025 is suggested. A separate
  packer fits them in 1024. The same goes for 23 tiles of 32, with `--max-size 256 --padding 4`.
  NOTES.md allows it, but a card's limit can't be raised by one, so the user has to split the group.
- **Your own atlas.txt is replaced with no warning,** as a page is above. An out/atlas.txt that said
  "my notes", and so was plainly no index, was overwritten with exit 0.
- **A folder that can't be used is only reported after all the rendering.** With a file given as
  FOLDER, `a stone 4096 4 red blue` ran for 6 s before it exited with 3. Nothing is lost.

### What I tried
- Read-only, write-only and closed files and folders, as root without its right to override
  permissions. Each save either kept the permissions, or was refused and left the files in place.
  A replaced picture also keeps its owner and group.
- A kill, an I/O error and a full disk at each file system call of three saves, about 2,600 runs.
  None left an index beside a wrong or missing picture, and the next save always worked. In 30, an
  error left a hidden `.saving~` file in the folder, and the next save didn't clear it.
- Ctrl-C and other signals while rendering, a limit on file size, a lock held for 12 s, and a folder
  renamed while a run waited for it. That run saved into the renamed folder.
- A list kept as the index, under 14 spellings of the folder, by a hard link and as standard input.
  It was always refused. `new/../out`, where new doesn't exist, exits with 3 and "access is denied".
- One atlas's folder inside another's, .atlas-drafts as a link or a file, old indexes with CR LF or
  a byte-order mark, UTF-16 and Latin-1 lists, CSS color functions, and 139,000 characters in names.
- The pixels: every kind looked at as 2 by 2 copies, and mip levels against a separate filter, which
  agreed to within one step. 1,000 seeds were all different, for each kind at 8 sizes and periods.
  3,000 textures with high periods and ramps of up to 1,000 colors had no false seam.
- Rule 7: 500 random textures give the same bytes as at 6b5f8fe, and on one core as on four.
- Page counts for 400 lists, against a separate packer. 12 took one page more, and one took two.
- The largest tile and padding (slow/largest.sh, 111 s), a million textures (10 s), 30,000 pages,
  8,000 mixed groups, a million colors and a name of 5 MB.
- Not tried: a folder that several users share, a real power cut, and running out of memory.
