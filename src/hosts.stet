// Works out where a link or an email goes. Policies trust the answer, so a doubtful one is none.
// Hosts are read from the characters that were typed, since a look-alike is another site.
import unicode
import ./addresses
import ./spelling
import ./surroundings { Place }
import ./words { Reading }

// Each of these ends the part of an address that has its user, host and port.
const authority_ends = ascii_set("/\\?#")

// The link is the pieces `start..end`, and the next link or email begins at the piece `next`.
pub fn of_link(
  text: Str,
  reading: Reading,
  start: Size,
  end: Size,
  next: Size,
  place: Place,
) -> Text? {
  from = if addresses.has_scheme(reading, start) {
    reading.pieces[start + 3].end
  } else if surroundings.begins_in_name(text, reading, start, place) {
    reading.pieces[start - 1].start  // So that my_bank.example/ isn't taken for bank.example.
  } else {
    reading.pieces[start].start
  }

  // A browser passes over any further slashes after a scheme.
  address = text[from.byte..reading.pieces[end - 1].end.byte].trim_start_chars("/")
  if address.find_in(authority_ends) is none and goes_on(reading, end, next) { return none }
  (try visited(address)).lower_ascii()
}

pub fn of_email(text: Str, reading: Reading, start: Size, end: Size, next: Size) -> Text? {
  pieces = reading.pieces[start..end]
  sign = pieces.first_where(piece => piece.base == '@') else panic("an email has an @")
  host = text[sign.end.byte..pieces[pieces.size - 1].end.byte]
  if is_usable(host) and not goes_on(reading, end, next) { host.lower_ascii() } else { none }
}

spec fn is_before_path(address: [u8], at: Int) -> Bool {
  every i in 0..at { address[i] is not '/' | '\\' | '?' | '#' }
}

// This is where the URL standard finds a host: all that's after the last "@" and before the port or
// the path. So no user name, port, path, query or fragment can pass for one.
spec fn is_host_at(address: [u8], start: Int, end: Int) -> Bool {
  0 <= start < end <= address.size
    and is_before_path(address, end)
    and (start == 0 or address[start - 1] == '@')
    and (every at in start..address.size {
      if address[at] == '@' { not is_before_path(address, at) }
    })
    and (every at in start..end { address[at] != ':' })
    and (end == address.size or address[end] is ':' | '/' | '\\' | '?' | '#')
}

// Returns the host that a browser would visit, given a link without its scheme.
fn visited(address: Str) -> Str? {
  claim if result is some(host) {
    any start in 0..address.size {
      is_host_at(address, start, start + host.size)
        and address.bytes[start..start + host.size] == host.bytes
    }
  }

  authority = address[..(address.find_in(authority_ends) else address.size)]
  if authority.chars.any(is_styled_delimiter) { return none }

  start = if authority.find_last('@') is some(sign) { sign + 1 } else { 0 }
  (host, port) = authority[start..].cut(':')
  if is_usable(host) and is_port(port else "") { host } else { none }
}

// A reader takes one of these for the plain mark, and a browser doesn't.
fn is_styled_delimiter(character: Char) -> Bool {
  character.utf8_size() > 1 and spelling.unstyled(character) is '/' | '\\' | '?' | '#' | '@' | ':'
}

// A browser refuses most other marks, and reads "%2f" as one of them.
fn is_usable(host: Str) -> Bool {
  not host.is_empty()
    and host.bytes.all(
      byte => byte >= 0x80 or byte.is_letter() or byte.is_digit() or "-._~&=+".has(byte)
    )
}

fn is_port(port: Str) -> Bool {
  port.is_empty() or (port.parse_digits(10) is some(number) and number <= 65535)
}

// An item ends at a character that it can't have, but whoever copies
// "https://bank.example!@evil.test" whole goes to evil.test. Returns whether the pieces `end..next`
// could change a host like that.
fn goes_on(reading: Reading, end: Size, next: Size) -> Bool {
  for at in end..next {
    piece = reading.pieces[at]
    is_ascii = piece.end.byte - piece.start.byte == 1
    if piece.kind is :space | :line_break { return false }

    is_before_word = reading.kind_at(at + 1) == :letter
    is_before_letter = reading.mark_at(at + 1) is some(base) and unicode.is_letter(base)
    match piece.base {
      '/' | '\\' | '?' | '#' if is_ascii => return false
      '@' => return true
      '.' | '%' if reading.mark_at(at - 1) != '.' and (is_before_word or is_before_letter) =>
        return true
      '。' | '｡' if is_before_word => return true
      else => if piece.kind is :letter and reading.words[piece.words_before].spelling.has('@') {
        return true
      }
    }
  }

  false
}
