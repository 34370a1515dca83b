// The characters that have one of Unicode's properties.
import unicode

// Each range has its first code point and its last, and they're in order.
pub type Property { ranges: List<(Int, Int)> }

// `name` is as in a regular expression's \p{name}.
pub fn Property.new(name: Str) -> Property {
  bounds = unicode.property_ranges(name) else panic("Unicode has the property")
  Property { ranges: bounds.chunks(2).map(range => (range[0], range[1])) }
}

pub fn Property.has(self, character: Char) -> Bool {
  begun = @ranges.partition_point(range => range.0 <= Int(character))
  @ranges[..begun].last() is some(range) and Int(character) <= range.1
}
