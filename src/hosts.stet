// Works out where a link or an email goes. Policies trust the answer, so a doubtful one is none.
// Hosts are read from the characters that were typed, since a look-alike is another site.
//
// An item stops at a character that it can't have, but whoever copies the address doesn't. So the
// answer depends on what comes before the item (its Place), on the item itself (`visited`), and on
// what comes after it (its Sequel). Positions in a Reading are those of pieces.
import unicode
import ./addresses
import ./items { Stretch }
import ./property { Property }
import ./reading { Piece, Reading }
import ./spelling

// Where a piece is in an address that began earlier, with no space since. A query and a fragment
// count as a path.
type Place = outside | in_host | in_path

// What becomes of an address after the item that was found in it.
type Sequel =
  | ends
  | goes_on       // Its host may be longer, as in "https://bank.example!@evil.test".
  | touches_next  // Nothing separates it from the next link or email.

// Returns where each of a post's items goes, with A to Z in lower case.
pub fn find(reading: Reading, all: [Stretch]) -> List<Text?> {
  claim result.size == all.size

  var hosts = List<Text?>(), earlier: Size? = none
  for at, item in all {
    if not item.kind.is_address() {
      hosts.push(none)
      continue
    }

    place = match earlier {
      none => place_after(reading, 0, item.start, :outside)
      some(last) if hosts[last] is none => place_after(reading, all[last].end, item.start, :in_path)
      some(last) => place_after_address(reading, all[last], item.start)
    }

    next = all[at + 1..].first_where(each => each.kind.is_address())
    hosts.push(host_of(reading, item, place, next))
    earlier = at
  }

  hosts
}

// `next` is the link or email that comes after this one.
fn host_of(reading: Reading, address: Stretch, place: Place, next: Stretch?) -> Text? {
  is_after_slash = reading.mark_at(address.start - 1) is some(mark) and is_slash(mark)
  if place is :in_path or is_after_slash { return none }

  is_link = address.kind is :link
  rest = if is_link { after_scheme(reading, address, place) } else { after_at(reading, address) }
  if not is_link and not is_usable(rest) { return none }

  host = (try visited(rest)).lower_ascii()
  if rest.find_in(authority_ends) is not none { return host }

  is_whole = match sequel(reading, address.end, next?.start else reading.pieces.size) {
    :ends => true
    :goes_on => false
    :touches_next => not (next is some(other) and could_be_one(reading, address, host, other))
  }

  if is_whole { host } else { none }
}

// Returns the place of the piece at `start`, given that the last address before it has a host.
fn place_after_address(reading: Reading, earlier: Stretch, start: Size) -> Place {
  if is_between_list_entries(reading, earlier.end, start) { return :outside }

  host = addresses.scheme_end(reading, earlier.start) else earlier.start
  place_after(reading, host, start, :in_host)
}

// Follows the pieces `start..end`, from the place of the first.
fn place_after(reading: Reading, start: Size, end: Size, first: Place) -> Place {
  var place = first
  for at in start..end {
    piece = reading.pieces[at]
    if piece.kind is :space | :line_break {
      place = :outside
    } else if piece.kind is :punctuation and place is not :in_path {
      if shows_host(reading, at) {
        place = :in_host
      } else if is_separator(reading, at) {
        place = :outside
      } else if place is :in_host and ends_authority(piece.base) {
        place = :in_path
      }
    }
  }

  place
}

// Returns whether a mark could be a host's period, or the colon of a scheme or a port.
fn shows_host(reading: Reading, at: Size) -> Bool {
  next = reading.mark_at(at + 1) else return false
  match reading.pieces[at].base {
    '.' => next != '.' and reading.mark_at(at - 1) != '.'
    ':' => is_slash(next) or (next.is_digit() and is_typed_in_ascii(reading, at))
    mark => is_chinese_period(mark) and reading.kind_at(at + 1) == :letter
  }
}

// A path can have any character, so it takes more to end one: a mark such as a comma or a closing
// bracket, and nothing that looks like more of the link.
fn is_between_list_entries(reading: Reading, start: Size, end: Size) -> Bool {
  var has_ended = false
  for at in start..end {
    piece = reading.pieces[at]
    if is_separator(reading, at) or is_chinese_period(piece.base) {
      is_opening = piece.base == '<' or unicode.category(piece.base).label is "Ps" | "Pi"
      if not is_opening { has_ended = true }
    } else if (piece.kind is :letter and not piece.is_list_number)
        or addresses.is_link_mark(piece.base) {
      return false
    }
  }

  has_ended
}

fn after_scheme(reading: Reading, link: Stretch, place: Place) -> Str {
  from = if addresses.scheme_end(reading, link.start) is some(end) {
    reading.pieces[end - 1].end
  } else if begins_in_name(reading, link.start, place) {
    reading.pieces[link.start - 1].start  // So that my_bank.example/ isn't taken for bank.example.
  } else {
    reading.pieces[link.start].start
  }

  // A browser passes over any further slashes after a scheme.
  reading.text[from.byte..reading.pieces[link.end - 1].end.byte].trim_start_chars("/")
}

const dashes = Property("Dash")

// Returns whether a link with no scheme may begin in the middle of a name, as it does in
// my_bank.example/ and www.我的bank.example/.
fn begins_in_name(reading: Reading, start: Size, place: Place) -> Bool {
  before = reading.pieces.get(start - 1) else return false
  if before.base == '_' or dashes.has(before.base) { return true }
  if before.is_list_number or stands_for_letters(before) { return true }
  if place is not :in_host or before.base == '.' or is_chinese_period(before.base) { return false }

  not is_typed_in_ascii(reading, start - 1) or before.base is '~' | '&' | '=' | '+'
}

fn after_at(reading: Reading, email: Stretch) -> Str {
  pieces = reading.pieces[email.start..email.end]
  sign = pieces.first_where(piece => piece.base == '@') else panic("an email has an @")
  reading.text[sign.end.byte..pieces[pieces.size - 1].end.byte]
}

spec fn is_before_path(address: [u8], at: Int) -> Bool {
  every i in 0..at { address[i] is not '/' | '\\' | '?' | '#' }
}

// This is where the URL standard finds a host: all that's after the last "@" and before the port or
// the path. So no user name, port, path, query or fragment can pass for one.
spec fn is_host_at(address: [u8], start: Int, end: Int) -> Bool {
  0 <= start < end <= address.size
    and is_before_path(address, end)
    and (start == 0 or address[start - 1] == '@')
    and (every at in start..address.size {
      if address[at] == '@' { not is_before_path(address, at) }
    })
    and (every at in start..end { address[at] != ':' })
    and (end == address.size or address[end] is ':' | '/' | '\\' | '?' | '#')
}

// Returns the host that a browser would visit, given a link without its scheme.
fn visited(address: Str) -> Str? {
  claim if result is some(host) {
    any start in 0..address.size {
      is_host_at(address, start, start + host.size)
        and address.bytes[start..start + host.size] == host.bytes
    }
  }

  authority = address[..(address.find_in(authority_ends) else address.size)]
  if authority.chars.any(is_styled_delimiter) { return none }

  start = if authority.find_last('@') is some(sign) { sign + 1 } else { 0 }
  (host, port) = authority[start..].cut(':')
  if is_usable(host) and is_port(port else "") { host } else { none }
}

// A reader takes one of these for the plain mark, and a browser doesn't.
fn is_styled_delimiter(character: Char) -> Bool {
  plain = spelling.unstyled(character)
  plain != character and (ends_authority(plain) or plain is '@' | ':')
}

// A browser refuses most other marks, and reads "%2f" as one of them.
fn is_usable(host: Str) -> Bool {
  not host.is_empty()
    and host.bytes.all(
      byte => byte >= 0x80 or byte.is_letter() or byte.is_digit() or "-._~&=+".has(byte)
    )
}

fn is_port(port: Str) -> Bool {
  port.is_empty() or (port.parse_digits(10) is some(number) and number <= 65535)
}

// Follows an address that has no path, from its item's `end` up to the piece at `next`.
fn sequel(reading: Reading, end: Size, next: Size) -> Sequel {
  if reading.pieces.get(end) is some(first) and stands_for_letters(first) { return :goes_on }

  var is_separated = false
  for at in end..next {
    piece = reading.pieces[at]
    if piece.kind is :space | :line_break { return :ends }
    if is_separator(reading, at) { is_separated = true }

    if begins_path(reading, at) {
      // All that comes before a path is the host.
      is_path = is_slash(piece.base) or has_letters(reading, at + 1)
      return if is_path and at > end and not is_separated { :goes_on } else { :ends }
    }

    if adds_to_host(reading, at) { return :goes_on }
  }

  if is_separated { :ends } else { :touches_next }
}

// Only the bare mark counts here, so a slash with an accent on it begins no path.
fn begins_path(reading: Reading, at: Size) -> Bool {
  ends_authority(reading.pieces[at].base)
    and is_typed_in_ascii(reading, at)
    and reading.typed_at(at).char_count() == 1
}

// Returns whether a piece would give the host before it another part, or make it a user's name.
fn adds_to_host(reading: Reading, at: Size) -> Bool {
  piece = reading.pieces[at]
  match piece.base {
    '@' => true
    '.' | '%' => reading.mark_at(at - 1) != '.'
      and (has_letters(reading, at + 1)
        or (reading.mark_at(at + 1) is some(next) and unicode.is_letter(next)))
    mark if is_chinese_period(mark) => has_letters(reading, at + 1)
    else => piece.kind is :letter and reading.spelling_at(at)?.has('@') == true
  }
}

// Returns whether two addresses that touch would be one that goes elsewhere. `host` is the first's.
fn could_be_one(reading: Reading, first: Stretch, host: Str, second: Stretch) -> Bool {
  if second.kind is :link { return addresses.scheme_end(reading, second.start) is none }

  if after_at(reading, second).equals_no_case_ascii(host.trim_prefix("www."))
      and sequel(reading, second.end, reading.pieces.size) is not :goes_on {
    return false
  }

  // An email runs on from an emoji or a Chinese word only as the user name and host of a link.
  addresses.scheme_end(reading, first.start) is not none
    or not reading.pieces[first.end..second.start].any(piece => piece.kind is :sign)
}

// Each of these ends the part of an address that has its user, host and port.
const authority_ends = ascii_set("/\\?#")

fn ends_authority(mark: Char) -> Bool {
  u8.of(Int(mark)) is some(byte) and authority_ends.has(byte)
}

// A browser takes a backslash for a slash.
fn is_slash(mark: Char) -> Bool { mark is '/' | '\\' }

// A browser takes one of these for a period.
fn is_chinese_period(mark: Char) -> Bool { mark is '。' | '｡' }

// People put these between addresses, and nobody can register a name that has one.
fn is_separator(reading: Reading, at: Size) -> Bool {
  match reading.pieces[at].base {
    ',' | ';' | '|' | '"' | '\'' | '<' | '>' | '、' => true
    // Chinese has no space after its wide ones.
    '!' | '?' | ':' => not is_typed_in_ascii(reading, at)
    mark => unicode.category(mark).label is "Ps" | "Pe" | "Pi" | "Pf"
  }
}

// A piece's base doesn't say this, since that's in ASCII for a wide or styled form too.
fn is_typed_in_ascii(reading: Reading, at: Size) -> Bool { reading.typed_at(at)[0] < 0x80 }

// Returns whether a piece is letters or digits, or a sign that stands for letters.
fn has_letters(reading: Reading, at: Size) -> Bool {
  reading.pieces.get(at) is some(piece) and (piece.kind is :letter or stands_for_letters(piece))
}

// A browser reads a sign such as ™ or ㎏ as the letters that it's made of.
fn stands_for_letters(piece: Piece) -> Bool {
  piece.kind is :sign
    and not unicode.is_letter(piece.base)
    and unicode.nfkd("{piece.base}").chars.any(unicode.is_letter)
}
