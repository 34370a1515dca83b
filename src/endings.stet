// The endings that follow an apostrophe, as in it's and we'll. They decide where a word ends, and
// tell an apostrophe from a quotation mark where there are no spaces to do that.
import unicode
import ./marks { kind_of }
import ./reading { Reading }
import ./spelling

// "Don't" is one word, but a rule for "PayPal" should find "PayPal's".
pub table Ending | is_own_word: Bool {
  s              | true
  t              | false
  d              | false
  m              | false
  re             | false
  ve             | false
  ll             | false
}

pub fn Ending.read(letters: Str) -> Ending? { Ending.from_name(spelling.normalize(letters)) }

// Returns whether a piece is an ending's apostrophe, or is a word that has one and no other mark.
pub fn is_at(paragraph: Reading, at: Size) -> Bool {
  (letters, word) = after_apostrophe(paragraph, at) else return false

  // What seems to be an ending may begin the next word, as in 'Nike'T恤.
  if paragraph.pieces.get(word + 1)?.is_unspaced_letter() == true { return false }

  // The t of ①'t is in a later piece too, but only because a list's number was split off it.
  is_split_off = word > at
  Ending.read(letters)?.is_own_word == is_split_off
}

// Returns what follows a single mark that comes after a letter, and the piece that it's in. The
// mark is either the piece at `at`, or the only one inside it.
fn after_apostrophe(paragraph: Reading, at: Size) -> (Str, Size)? {
  if has_inner_mark(paragraph, at) {
    [_, letters] = unicode.split_where(paragraph.typed_at(at), is_typed_single)[..] else return none
    return (letters, at)
  }

  if kind_of(paragraph.pieces[at].base) != :single { return none }
  if paragraph.kind_at(at - 1) == :letter and paragraph.is_word(at + 1) {
    (paragraph.typed_at(at + 1), at + 1)
  } else {
    none
  }
}

// Returns whether a piece is a word that has a single mark inside it.
pub fn has_inner_mark(paragraph: Reading, at: Size) -> Bool {
  piece = paragraph.pieces[at]
  piece.kind is :letter and not piece.is_plain and paragraph.typed_at(at).chars.any(is_typed_single)
}

fn is_typed_single(character: Char) -> Bool { kind_of(spelling.unstyled(character)) == :single }
