// For tests that go through all of Unicode.
import unicode

// Returns the characters that have any of these Unicode properties, which have spaces between them.
pub fn characters_with(properties: Str) -> List<Char> {
  var all = List<Char>()
  for name in properties.words() {
    ranges = unicode.property_ranges(name) else panic("the property exists")
    for range in ranges.chunks(2) {
      for code in range[0]..=range[1] { all.push(Char.of(u32(code)) else continue) }
    }
  }

  all
}
