// Finds the words of a text, and keeps where each one was typed.
import unicode
import ./endings { Ending }
import ./glyphs { Glyph, Offset, is_range }
import ./reading { Piece, Reading }
import ./spelling

// `start..end` is where the word is in the original text, and `spelling` is its normal form.
pub data Word { start: Offset, end: Offset, spelling: Text }

// Each word is a range of the text. They're in order, and no two share a character.
pub spec fn are_placed(text: [u8], words: [Word]) -> Bool {
  (every word in words { is_range(text, word.start, word.end) }) and every j in 0..words.size {
    every i in 0..j { words[i].end.byte <= words[j].start.byte }
  }
}

// The piece is a range of the text, which is its own word or else lies between two.
spec fn is_among(text: [u8], words: [Word], piece: Piece) -> Bool {
  before = piece.words_before
  after = before + if piece.is_word() { 1 } else { 0 }
  is_range(text, piece.start, piece.end)
    and after <= words.size
    and (if before > 0 { words[before - 1].end.byte <= piece.start.byte })
    and (if after > before {
      words[before].start == piece.start and words[before].end == piece.end
    })
    and (if after < words.size { piece.end.byte <= words[after].start.byte })
}

// Each piece is where it says among the words, and counts the words of the pieces before it.
pub spec fn are_cut(text: [u8], words: [Word], pieces: [Piece]) -> Bool {
  (every piece in pieces { is_among(text, words, piece) })
    and (every i in 1..pieces.size { pieces[i].words_before == pieces[i - 1].words_so_far() })
    and every j in 0..pieces.size {
      every i in 0..j { pieces[i].words_so_far() <= pieces[j].words_before }
    }
}

// A text's words, and its pieces, which are those words and all that's between them.
pub data Split { words: List<Word>, pieces: List<Piece> }

// `text` is the one that was split.
pub fn Split.reading(self, text: Str) -> Reading {
  Reading { text, words: @words, pieces: @pieces }
}

pub fn split(text: Str) -> Split {
  claim are_placed(text, result.words)
  claim are_cut(text, result.words, result.pieces)

  // A word points to the very characters that its spelling was read from.
  claim every word in result.words {
    is_utf8(text.bytes[word.start.byte..word.end.byte])
      and word.spelling == spelling.normalize(text[word.start.byte..word.end.byte])
  }

  all = glyphs.split(text)
  var words = List<Word>(), pieces = List<Piece>(), at = 0
  var numbered_word = 0  // Where the word after the latest list's number begins.
  pieces.reserve(all.size)
  while at < all.size {
    invariant are_placed(text, words)
    invariant every word in words { at > 0 and word.end.byte <= all[at - 1].end.byte }
    invariant are_cut(text, words, pieces)
    invariant every piece in pieces { at > 0 and piece.end.byte <= all[at - 1].end.byte }
    invariant words.size == (pieces.last()?.words_so_far() else 0)

    first = all[at]
    var is_plain = first.kind is :letter
    is_in_word = first.kind is :letter or at < numbered_word
    number = list_number(all[at..])
    if number is some(found) { numbered_word = at + found.letter }
    at += number?.size else 1
    while first.kind is :letter and number is none and next_in_word(all[at..]) is some(letter) {
      if letter > 0 { is_plain = false }
      at += letter + 1
    }

    end = all[at - 1].end
    pieces.push(Piece {
      kind: first.kind,
      base: first.base,
      is_plain,
      is_list_number: number is not none,
      is_in_word,
      words_before: words.size,
      start: first.start,
      end,
    })

    if first.kind is :letter | :sign {
      typed = text[first.start.byte..end.byte]
      words.push(Word { start: first.start, end, spelling: spelling.normalize(typed) })
    }
  }

  Split { words, pieces }
}

// A list's number has `size` glyphs. `letter` is where the word goes on, past any "'", "$" or "@".
data ListNumber { size: Size, letter: Size }

// These glyphs begin a word. Returns the list's number at their start, if a letter follows it.
fn list_number(word: [Glyph]) -> ListNumber? {
  claim if result is some(number) { 0 < number.size < word.size }

  if not word[0].is_list_digit { return none }

  size = try word.find_where(glyph => not glyph.is_list_digit)
  letter = size + try next_in_word(word[size..])
  if unicode.is_letter(word[letter].base) { ListNumber { size, letter } } else { none }
}

// These glyphs come just after a letter. Returns where its word's next letter is, if it has one.
fn next_in_word(rest: [Glyph]) -> Size? {
  next = try rest.first()
  if next.kind is :letter { return 0 }

  // An ending that's a word of its own has one letter.
  if spelling.is_apostrophe(next.base) and is_letter_at(rest, 1) {
    ending = if is_letter_at(rest, 2) { none } else { Ending.read("{rest[1].base}") }
    return if ending?.is_own_word == true { none } else { 1 }
  }

  // "c@$h" is one word, but "US$5" is three, and so is "bob@bank.example".
  at = try rest.find_where(glyph => glyph.base is not '$' | '@')
  if not is_letter_at(rest, at) or has_row_of_dollars(rest[..at]) { return none }
  is_apart = if rest[at - 1].base == '$' { rest[at].base.is_digit() } else { is_domain(rest[at..]) }
  if is_apart { none } else { at }
}

fn is_letter_at(rest: [Glyph], at: Int) -> Bool { rest.get(at)?.kind == :letter }

// Three in a row are decoration, as in "SEND$$$NOW", and stand for no letters.
fn has_row_of_dollars(signs: [Glyph]) -> Bool {
  for end in 3..=signs.size {
    if signs[end - 3..end].all(glyph => glyph.base == '$') { return true }
  }

  false
}

fn is_domain(rest: [Glyph]) -> Bool {
  end = rest.find_where(glyph => glyph.kind is not :letter and glyph.base != '-') else return false
  rest[end].base == '.' and is_letter_at(rest, end + 1)
}
