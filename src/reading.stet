// Looks at a text that has been split into pieces. Whatever finds an item, a sentence or a
// quotation reads the text through this.
import unicode
import ./glyphs { Offset }
import ./words { Word }

// A word, or one glyph between words. A word has the kind and the base of its first glyph.
pub data Piece {
  kind: glyphs.Kind,
  base: Char,
  is_plain: Bool,        // It's a word of letters and digits alone, unlike "don't" or "c@$h".
  is_list_number: Bool,  // It's the ① of "①Send", which was split off the word after it.
  // It's letters or digits, or a mark between a list's number and its word, as in "①'Send". A run
  // of such pieces is what was typed as one word.
  is_in_word: Bool,
  words_before: Size,
  start: Offset,
  end: Offset,
}

pub fn Piece.is_word(self) -> Bool { @kind is :letter | :sign }

// Returns whether it's a letter of a script that has no spaces.
pub fn Piece.is_unspaced_letter(self) -> Bool { @kind is :sign and unicode.is_letter(@base) }

// Counts the words up to this piece's end.
pub fn Piece.words_so_far(self) -> Size {
  @words_before + if @is_word() { 1 } else { 0 }
}

// A method that takes an Int may be asked about a position beyond either end of the pieces.
pub data Reading { text: Str, words: [Word], pieces: [Piece] }

// Returns the pieces `start..end` as if there were no others. Words keep their positions.
pub fn Reading.part(self, start: Size, end: Size) -> Reading {
  Reading { text: @text, words: @words, pieces: @pieces[start..end] }
}

// Returns whether a position has a blank, or is beyond either end of the pieces.
pub fn Reading.is_gap(self, at: Int) -> Bool { @kind_at(at) is none | some(:space | :line_break) }

pub fn Reading.is_word(self, at: Int) -> Bool { @pieces.get(at)?.is_word() == true }

pub fn Reading.is_in_word(self, at: Int) -> Bool { @pieces.get(at)?.is_in_word == true }

pub fn Reading.has_punctuation(self, at: Int, mark: Char) -> Bool {
  @pieces.get(at) is some(piece) and piece.kind is :punctuation and piece.base == mark
}

pub fn Reading.kind_at(self, at: Int) -> glyphs.Kind? { @pieces.get(at)?.kind }

// Returns the piece's base, with every hyphen as the ASCII one.
pub fn Reading.mark_at(self, at: Int) -> Char? {
  base = try @pieces.get(at)?.base
  if base is '\u{2010}' | '\u{2011}' { '-' } else { base }
}

// Returns the piece's spelling, if it's a word.
pub fn Reading.spelling_at(self, at: Int) -> Str? {
  piece = try @pieces.get(at)
  if piece.is_word() { @words[piece.words_before].spelling[..] } else { none }
}

// Returns the piece's spelling, if it's a word of letters and digits alone.
pub fn Reading.plain_word_at(self, at: Int) -> Str? {
  if @pieces.get(at)?.is_plain == true { @spelling_at(at) } else { none }
}

pub fn Reading.typed_at(self, at: Size) -> Str {
  piece = @pieces[at]
  @text[piece.start.byte..piece.end.byte]
}
