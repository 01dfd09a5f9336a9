// Decides which textures share a page. It goes by their sizes alone, so nothing is rendered yet.
import ./blocks { Run }
import ./lengths { MaxSize, Padding, Side }
import ./packing
import ./rounding { Rounding }
import ./sizing { Sizing }
import ./textures { Texture }

// What can't be split between pages: a group, or a texture that isn't in one.
pub type Bundle = texture(Text) | group(Text)

fn bundle_of(texture: Texture) -> Bundle {
  if texture.group is some(group) { :group(group) } else { :texture(texture.name) }
}

pub data TooLarge { bundle: Bundle, working_limit: MaxSize }

pub fn TooLarge.message(self) -> Text {
  what = match @bundle {
    :texture(name) => "the texture '{name}'"
    :group(name) => "the group '{name}'"
  }

  "{what} doesn't fit on a page, but the whole list builds with --max-size {@working_limit}"
}

// Returns the textures of each page. `packing.pack_within` has room for each page's levels, even
// when the limit is rounded down.
pub fn split(list: [Texture], sizing: Sizing) -> List<List<Texture>> {
  claim if sizing.max_size is none { succeeds and result.size == 1 and result[0] == list }
  claim if succeeds and list.size > 0 { is_split(result, list) }

  Sizing { padding, max_size, rounding } = sizing
  limit = rounding.down(max_size else return [copy list])
  if load_of(list).usual_side(padding) <= limit { return [copy list] }

  by_name = list.sorted_by(texture => texture.name[..])
  piles = piles_of(by_name, padding)
  if piles.first_where(pile => not pile.fits_alone(padding, limit)) is some(pile) {
    fail TooLarge {
      bundle: pile.bundles[0],
      working_limit: working_limit(piles, padding, rounding, limit),
    }
  }

  gather(by_name, deal(piles, padding, limit))
}

// Raising the limit never gets a list refused.
pub proof fn more_room_never_hurts(
  list: [Texture],
  padding: Padding,
  rounding: Rounding,
  working: MaxSize,
  refusing: MaxSize,
) {
  claim if split(list, Sizing { padding, max_size: working, rounding }) returns _
      and split(list, Sizing { padding, max_size: refusing, rounding }) fails TooLarge(_) {
    refusing < working
  }
}

// Each texture is on one page, with the rest of its group. A page has nothing else, and isn't
// empty.
spec fn is_split(pages: [List<Texture>], list: [Texture]) -> Bool {
  pages.sum(page => page.size) == list.size
    and (every texture in list {
      any page in pages { page.has(texture) }
    })
    and (every page in pages {
      page.size > 0 and every texture in page { list.has(texture) }
    })
    and every i in 0..pages.size {
      every j in 0..i { share_nothing(pages[i], pages[j]) }
    }
}

spec fn share_nothing(one: [Texture], other: [Texture]) -> Bool {
  every a in one {
    every b in other { a != b and (a.group is none or a.group != b.group) }
  }
}

// Returns the pages in the order of their first textures. Its claim holds whatever `page_of` says,
// so `deal` needs no proof.
fn gather(list: [Texture], page_of: Map<Bundle, Int>) -> List<List<Texture>> {
  claim is_split(result, list)

  pages = list.group_by(texture => page_for(texture, page_of))
  proof sum_by_groups(list, texture => page_for(texture, page_of), pages, _ => 1)
  prove pages.values().sum(page => page.size) == list.size
  prove every number, page in pages {
    every texture in page { list.has(texture) and page_for(texture, page_of) == number }
  }

  prove every texture in list {
    pages.get(page_for(texture, page_of)) is some(page) and page.has(texture)
  }

  prove every texture in list {
    any page in pages.values() { page.has(texture) }
  }

  prove every page in pages.values() {
    page.size > 0 and every texture in page { list.has(texture) }
  }

  prove every i in 0..pages.size {
    every texture in pages.values()[i] { page_for(texture, page_of) == pages.keys()[i] }
  }

  prove every i in 0..pages.size {
    every j in 0..i { share_nothing(pages.values()[i], pages.values()[j]) }
  }

  pages.values()
}

fn page_for(texture: Texture, page_of: Map<Bundle, Int>) -> Int {
  page_of.get(bundle_of(texture)) else panic("each bundle is dealt")
}

// The sizes of a level are 2 to the power of 0, 1 and so on, up to `tiles.max_size`.
const size_count = 15

// How many levels there are of each size, which is all that a layout depends on.
data Load { counts: [Int; size_count] = [0; size_count] }

fn load_of(textures: [Texture]) -> Load {
  var load = Load {}
  for texture in textures {
    for power in 0..size_count {
      if 1 << power <= texture.size { load.counts[power] += 1 }
    }
  }

  load
}

fn Load.plus(self, copies: Int, other: Load) -> Load {
  var sum = self
  for power in 0..size_count { sum.counts[power] += copies * other.counts[power] }
  sum
}

// Returns the padded levels, from the largest down.
fn Load.runs(self, padding: Padding) -> List<Run> {
  var runs = List<Run>()
  for power, count in reverse @counts {
    if count > 0 { runs.push(Run { side: (1 << power) + 2 * padding, count }) }
  }

  runs
}

// Returns the longer side of the atlas that these levels make when there's no limit.
fn Load.usual_side(self, padding: Padding) -> Int {
  packing.pack(@runs(padding).flat_map(run => List<Side>.filled(run.count, run.side))).longer_side()
}

// Bundles that each have this load. A long list usually has only a few piles.
data Pile { load: Load, area: Int, usual_side: Int, bundles: Deque<Bundle> }

fn piles_of(list: [Texture], padding: Padding) -> List<Pile> {
  var bundles_by_load = Map<Load, Deque<Bundle>>()
  for bundle, members in list.group_by(bundle_of) {
    bundles_by_load.get_or_insert(load_of(members), Deque()).push_back(bundle)
  }

  bundles_by_load.map((load, bundles) => {
    area = load.runs(padding).sum(run => run.count * run.side * run.side)
    Pile { load, area, usual_side: load.usual_side(padding), bundles }
  })
}

// Whether one of its bundles can be laid out on a page of its own.
fn Pile.fits_alone(self, padding: Padding, limit: MaxSize) -> Bool {
  packing.arrange(@load.runs(padding), @usual_side, limit) is not none
}

// Returns the lowest limit at which every bundle fits alone, given one that's too low.
fn working_limit(piles: [Pile], padding: Padding, rounding: Rounding, too_low: MaxSize) -> MaxSize {
  enough = piles.map(pile => pile.usual_side).max() else panic("a pile didn't fit")
  bisect(rounding.up(enough), too_low, limit => {
    piles.all(pile => pile.fits_alone(padding, rounding.down(limit)))
  })
}

// A page that's being filled.
data Page {
  limit: MaxSize,
  padding: Padding,
  load: Load = Load {},
  area: Int = 0,
  bundles: List<Bundle> = [],
}

// Returns how many more of the pile's bundles can share the page, up to `most`. It only tries
// blocks at the limit itself, so it may miss room that `packing.arrange` would find. But trying
// harder would change users' files.
fn Page.room_for(self, pile: Pile, most: Int) -> Int {
  by_area = (@limit * @limit - @area) / pile.area
  bisect(0, min(most, by_area) + 1, copies => {
    blocks.place_at(@load.plus(copies, pile.load).runs(@padding), @limit) is not none
  })
}

fn Page.take_from(edit self, edit pile: Pile, copies: Int) {
  @load = @load.plus(copies, pile.load)
  @area += copies * pile.area
  for _ in 0..copies {
    @bundles.push(pile.bundles.pop_front() else panic("they were counted"))
  }
}

// Returns each bundle's page. Each page in turn takes all that it can of each pile, starting with
// those that a page holds the fewest of, so that the smaller ones fill the room beside them.
fn deal(take piles: List<Pile>, padding: Padding, limit: MaxSize) -> Map<Bundle, Int> {
  empty = Page { limit, padding }
  piles.sort_by(pile => (empty.room_for(pile, Int.max_value()), -pile.area))

  var page_of = Map<Bundle, Int>(), number = 0
  while not piles.is_empty() {
    var page = copy empty

    // Every bundle fits alone, so a page can always begin with one.
    edit first = piles[0]
    page.take_from(edit first, max(page.room_for(first, first.bundles.size), 1))
    for edit pile in piles[1..] {
      copies = page.room_for(pile, pile.bundles.size)
      if copies > 0 { page.take_from(edit pile, copies) }
    }

    for bundle in take page.bundles { page_of[bundle] = number }
    piles.retain(pile => not pile.bundles.is_empty())
    number += 1
  }

  page_of
}

// Searches between a number that works and one that doesn't. It returns one that works, and is next
// to one that doesn't.
fn bisect(start: Int, end: Int, works: fn(Int) -> Bool) -> Int {
  var good = start, bad = end
  while (bad - good).abs() > 1 {
    middle = good + (bad - good) / 2
    if works(middle) { good = middle } else { bad = middle }
  }

  good
}
