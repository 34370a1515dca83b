// Works out where a link or an email goes. Policies trust the answer, so a doubtful one is none.
// Hosts are read from the characters that were typed, since a look-alike is another site.
import ./addresses
import ./items { Stretch }
import ./reading { Reading }
import ./spelling
import ./surroundings { Earlier, Place }

// Each of these ends the part of an address that has its user, host and port.
const authority_ends = ascii_set("/\\?#")

// `next` is the link or email that comes after this one.
pub fn of(
  text: Str,
  reading: Reading,
  address: Stretch,
  earlier: Earlier?,
  next: Stretch?,
) -> Text? {
  place = surroundings.place_of(text, reading, address.start, earlier)
  if place is :in_path { return none }

  is_link = address.kind is :link
  rest = if is_link {
    after_scheme(text, reading, address, place)
  } else {
    after_at(text, reading, address)
  }

  if not is_link and not is_usable(rest) { return none }

  host = (try visited(rest)).lower_ascii()
  if rest.find_in(authority_ends) is not none { return host }

  can_join = next is some(other) and could_be_one(text, reading, address, host, other)
  limit = next?.start else reading.pieces.size
  if surroundings.goes_on(text, reading, address.end, limit, can_join) { none } else { host }
}

fn after_scheme(text: Str, reading: Reading, link: Stretch, place: Place) -> Str {
  from = if addresses.has_scheme(reading, link.start) {
    reading.pieces[link.start + 3].end
  } else if surroundings.begins_in_name(text, reading, link.start, place) {
    reading.pieces[link.start - 1].start  // So that my_bank.example/ isn't taken for bank.example.
  } else {
    reading.pieces[link.start].start
  }

  // A browser passes over any further slashes after a scheme.
  text[from.byte..reading.pieces[link.end - 1].end.byte].trim_start_chars("/")
}

fn after_at(text: Str, reading: Reading, email: Stretch) -> Str {
  pieces = reading.pieces[email.start..email.end]
  sign = pieces.first_where(piece => piece.base == '@') else panic("an email has an @")
  text[sign.end.byte..pieces[pieces.size - 1].end.byte]
}

// Returns whether two addresses would be one that goes elsewhere, if nothing separated them.
fn could_be_one(text: Str, reading: Reading, first: Stretch, host: Str, second: Stretch) -> Bool {
  if second.kind is :link { return not addresses.has_scheme(reading, second.start) }

  if after_at(text, reading, second).equals_no_case_ascii(host.trim_prefix("www."))
      and not surroundings.goes_on(
        text,
        reading,
        second.end,
        reading.pieces.size,
        can_join: false,
      ) {
    return false
  }

  // An email runs on from an emoji or a Chinese word only as the user name and host of a link.
  addresses.has_scheme(reading, first.start)
    or not reading.pieces[first.end..second.start].any(piece => piece.kind is :sign)
}

spec fn is_before_path(address: [u8], at: Int) -> Bool {
  every i in 0..at { address[i] is not '/' | '\\' | '?' | '#' }
}

// This is where the URL standard finds a host: all that's after the last "@" and before the port or
// the path. So no user name, port, path, query or fragment can pass for one.
spec fn is_host_at(address: [u8], start: Int, end: Int) -> Bool {
  0 <= start < end <= address.size
    and is_before_path(address, end)
    and (start == 0 or address[start - 1] == '@')
    and (every at in start..address.size {
      if address[at] == '@' { not is_before_path(address, at) }
    })
    and (every at in start..end { address[at] != ':' })
    and (end == address.size or address[end] is ':' | '/' | '\\' | '?' | '#')
}

// Returns the host that a browser would visit, given a link without its scheme.
fn visited(address: Str) -> Str? {
  claim if result is some(host) {
    any start in 0..address.size {
      is_host_at(address, start, start + host.size)
        and address.bytes[start..start + host.size] == host.bytes
    }
  }

  authority = address[..(address.find_in(authority_ends) else address.size)]
  if authority.chars.any(is_styled_delimiter) { return none }

  start = if authority.find_last('@') is some(sign) { sign + 1 } else { 0 }
  (host, port) = authority[start..].cut(':')
  if is_usable(host) and is_port(port else "") { host } else { none }
}

// A reader takes one of these for the plain mark, and a browser doesn't.
fn is_styled_delimiter(character: Char) -> Bool {
  character.utf8_size() > 1 and spelling.unstyled(character) is '/' | '\\' | '?' | '#' | '@' | ':'
}

// A browser refuses most other marks, and reads "%2f" as one of them.
fn is_usable(host: Str) -> Bool {
  not host.is_empty()
    and host.bytes.all(
      byte => byte >= 0x80 or byte.is_letter() or byte.is_digit() or "-._~&=+".has(byte)
    )
}

fn is_port(port: Str) -> Bool {
  port.is_empty() or (port.parse_digits(10) is some(number) and number <= 65535)
}
