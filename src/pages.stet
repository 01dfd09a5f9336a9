// The pictures that one run saves: a single atlas, or numbered pages.
import ./atlas { Atlas }
import ./lengths { MaxSize, Padding }

// Without a limit, the one picture is a plain atlas and not a page.
pub type PageSet {
  pub readonly pictures: List<Atlas>,
  pub readonly padding: Padding,
  pub readonly max_size: MaxSize?,
}
  claim can_be_set(@pictures, @padding, @max_size)

pub spec fn can_be_set(pictures: [Atlas], padding: Int, max_size: MaxSize?) -> Bool {
  (max_size is not none or pictures.size == 1)
    and every picture in pictures { picture.padding == padding and picture.is_within(max_size) }
}

pub fn PageSet.new(take pictures: List<Atlas>, padding: Padding, max_size: MaxSize?) -> PageSet {
  proved require can_be_set(pictures, padding, max_size)

  PageSet { pictures, padding, max_size }
}

pub const atlas_name = "atlas.ppm"

pub fn page_name(number: Int) -> Text { "atlas-{number}.ppm" }

// Returns the names of a set's files, apart from the index, in the order of its pictures.
pub fn picture_names(count: Int, max_size: MaxSize?) -> List<Text> {
  if max_size is none { [atlas_name] } else { List.filled_by(count, page_name) }
}
