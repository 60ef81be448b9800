// Lists the characters that have one of Unicode's properties, so that a test can try them all.
import unicode

pub fn chars_with(property: Str) -> List<Char> {
  ranges = unicode.property_ranges(property) else panic("Unicode has this property")
  var chars = List<Char>()
  for span in ranges.chunks(2) {
    for code in span[0]..=span[1] {
      chars.push(Char.of(u32(code)) else panic("it's a character"))
    }
  }

  chars
}
