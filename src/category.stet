// Categories nest, so electronics/phones is inside electronics.
import ./names

pub type Category { pub readonly levels: List<Text> }
  claim @levels.size > 0

// Returns none if a level is blank.
pub fn parse(text: Str) -> Category? {
  levels = text.split('/').map(level => names.key(level))
  if levels.any(level => level.is_empty()) { return none }

  Category { levels }
}

pub fn Category.covers(self, other: Category) -> Bool {
  claim result == @levels.is_prefix_of(other.levels)

  @levels.size <= other.levels.size and other.levels[..@levels.size] == @levels[..]
}

pub fn Category.describe(self) -> Text { @levels.join("/") }

fn named(text: Str) -> Category { parse(text) else panic("the test's category is well formed") }

test "a category covers itself and what's inside it, by whole levels" {
  expect named("Home").covers(named(each("home", " HOME / Kitchen ", "home/kitchen/pans")))
  expect not named("home").covers(named(each("homeware", "garden/home")))
  expect not named("home/kitchen").covers(named("home"))
  expect parse(each("", "home/", "/home", "home/ /pans")) is none
}
