// Decides whether a link or an email may be only a piece of a longer address. An item stops at a
// character that it can't have, but whoever copies the address doesn't. Each position is that of a
// piece.
import unicode
import ./addresses
import ./property { Property }
import ./reading { Piece, Reading }

// Where a piece is in an address that began earlier, with no space since. A query and a fragment
// count as a path.
pub type Place = outside | in_host | in_path

// The last link or email before the one in question. It's the pieces `start..end`.
pub data Earlier { start: Size, end: Size, has_host: Bool }

// Returns the place of the link or email that begins at `start`.
pub fn place_of(text: Str, reading: Reading, start: Size, earlier: Earlier?) -> Place {
  if reading.mark_at(start - 1) is some('/' | '\\') { return :in_path }

  last = earlier else return place_after(text, reading, 0, start, :outside)
  if not last.has_host { return place_after(text, reading, last.end, start, :in_path) }
  if is_between_list_entries(text, reading.pieces[last.end..start]) { return :outside }

  host = if addresses.has_scheme(reading, last.start) { last.start + 4 } else { last.start }
  place_after(text, reading, host, start, :in_host)
}

// Follows the pieces `start..end`, from the place of the first.
fn place_after(text: Str, reading: Reading, start: Size, end: Size, first: Place) -> Place {
  var place = first
  for at in start..end {
    piece = reading.pieces[at]
    if piece.kind is :space | :line_break {
      place = :outside
    } else if piece.kind is :punctuation and place is not :in_path {
      if shows_host(text, reading, at) {
        place = :in_host
      } else if is_separator(text, piece) {
        place = :outside
      } else if place is :in_host and piece.base is '/' | '\\' | '?' | '#' {
        place = :in_path
      }
    }
  }

  place
}

// Returns whether a mark could be a host's period, or the colon of a scheme or a port.
fn shows_host(text: Str, reading: Reading, at: Size) -> Bool {
  next = reading.mark_at(at + 1) else return false
  match reading.pieces[at].base {
    '.' => next != '.' and reading.mark_at(at - 1) != '.'
    '。' | '｡' => reading.kind_at(at + 1) == :letter
    ':' => next is '/' | '\\' or (next.is_digit() and is_ascii(text, reading.pieces[at]))
    else => false
  }
}

// People put these between addresses, and nobody can register a name that has one.
fn is_separator(text: Str, piece: Piece) -> Bool {
  match piece.base {
    ',' | ';' | '|' | '"' | '\'' | '<' | '>' | '、' => true
    '!' | '?' | ':' => not is_ascii(text, piece)  // Chinese has no space after its wide ones.
    else => unicode.category(piece.base).label is "Ps" | "Pe" | "Pi" | "Pf"
  }
}

fn is_ascii(text: Str, piece: Piece) -> Bool { text[piece.start.byte] < 0x80 }

// A path can have any character, so it takes more to end one: a mark such as a comma or a closing
// bracket, and nothing that looks like more of the link.
fn is_between_list_entries(text: Str, gap: [Piece]) -> Bool {
  var has_ended = false
  for piece in gap {
    if is_separator(text, piece) or piece.base is '。' | '｡' {
      is_opening = piece.base == '<' or unicode.category(piece.base).label is "Ps" | "Pi"
      if not is_opening { has_ended = true }
    } else if (piece.kind is :letter and not piece.is_list_number)
        or addresses.is_link_mark(piece.base) {
      return false
    }
  }

  has_ended
}

const dashes = Property("Dash")

// Returns whether a link with no scheme may begin in the middle of a name, as it does in
// my_bank.example/ and www.我的bank.example/.
pub fn begins_in_name(text: Str, reading: Reading, start: Size, place: Place) -> Bool {
  before = reading.pieces.get(start - 1) else return false
  if before.base == '_' or dashes.has(before.base) { return true }
  if before.is_list_number or stands_for_letters(before) { return true }

  can_be_in_name = not is_ascii(text, before) or before.base is '~' | '&' | '=' | '+'
  place is :in_host and can_be_in_name and before.base is not '.' | '。' | '｡'
}

// A browser reads a sign such as ™ or ㎏ as the letters that it's made of.
fn stands_for_letters(piece: Piece) -> Bool {
  piece.kind is :sign
    and not unicode.is_letter(piece.base)
    and unicode.nfkd("{piece.base}").chars.any(unicode.is_letter)
}

// Whoever copies "https://bank.example!@evil.test" whole goes to evil.test. Returns whether the
// pieces `end..next` could change the host before them like that. `can_join` says that the link or
// email at `next` would change it too, unless a separator comes first.
pub fn goes_on(text: Str, reading: Reading, end: Size, next: Size, can_join: Bool) -> Bool {
  if reading.pieces.get(end) is some(first) and stands_for_letters(first) { return true }

  var is_separated = false
  for at in end..next {
    piece = reading.pieces[at]
    if piece.kind is :space | :line_break { return false }
    if is_separator(text, piece) { is_separated = true }

    is_before_word = reading.kind_at(at + 1) == :letter
      or (reading.pieces.get(at + 1) is some(after) and stands_for_letters(after))
    is_before_letter = reading.mark_at(at + 1) is some(base) and unicode.is_letter(base)
    match piece.base {
      // All that comes before a path is the host.
      '/' | '\\' | '?' | '#' if piece.end.byte - piece.start.byte == 1 =>
        return at > end and not is_separated and (is_before_word or piece.base is '/' | '\\')
      '@' => return true
      '.' | '%' if reading.mark_at(at - 1) != '.' and (is_before_word or is_before_letter) =>
        return true
      '。' | '｡' if is_before_word => return true
      else => if piece.kind is :letter and reading.words[piece.words_before].spelling.has('@') {
        return true
      }
    }
  }

  can_join and not is_separated
}
