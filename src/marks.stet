// Reads what each of a paragraph's quotation marks could do, from its neighbors alone. What it does
// do depends on the marks before it, which quotations.stet decides.
import ./endings
import ./faces
import ./reading { Reading }
import ./spelling

// Editors curl some marks and not others, so a straight mark can close a curly one.
pub table Pair | opening: Char | closing: Char | other_closing: Char? {
  double       | '"'           | '"'           | '”'
  curly_double | '“'           | '”'           | '"'
  low_double   | '„'           | '“'           | '”'
  single       | '\''          | '\''          | '’'
  curly_single | '‘'           | '’'           | '\''
  angle        | '«'           | '»'           | none
  corner       | '「'          | '」'          | none
  white_corner | '『'          | '』'          | none
}

// Each `other_closing` is some pair's own closing mark.
const all_marks: List<Char> = Pair.all.flat_map(pair => [pair.opening, pair.closing])

// A kind is a straight mark, and the curly ones that it can be mistaken for.
pub type Kind = single | double

pub table kind_of(mark: Char) -> Kind? {
  '"' or '“'         => :double
  '\'' or '‘' or '’' => :single
  else               => none
}

pub data Mark {
  base: Char,
  at: Size,  // Its position among the paragraph's pieces.
  words_before: Size,
  can_open: Pair?,
  can_close: Bool,
  can_stray: Bool,  // If it seems to do neither, it may still have done one of them.
  // Whatever came earlier, no quotation begins at a mark that's placed like this.
  ends_phrase: Bool,
  is_unclear: Bool,  // It's straight, and has no space or comma to show which way it faces.
}

pub fn Mark.is_straight(self) -> Bool { is_straight(@base) }

pub fn Mark.closes(self, pair: Pair) -> Bool {
  @can_close and (@base == pair.closing or @base == pair.other_closing)
}

// Something that bears on how the marks pair. Apostrophes only do in a paragraph that has a script
// with no spaces.
pub type Clue =
  | mark(Mark)
  | ending                // The apostrophe of it's or we'll.
  | inner_mark(at: Size)  // Any other single mark in a word, such as the second of 点击'OK'5分钟.

// Goes through a paragraph in order, and passes over the tears of faces.
pub fn each_clue(paragraph: Reading, handle: fn(Clue)) {
  is_unspaced = paragraph.pieces.any(piece => piece.is_unspaced_letter())
  var side = Side.apart, tears_end = 0
  for at, piece in paragraph.pieces {
    is_ending = is_unspaced and endings.is_at(paragraph, at)
    if is_ending {
      handle(:ending)
    } else if is_unspaced and endings.has_inner_mark(paragraph, at) {
      handle(:inner_mark(at))
    }

    if piece.kind is not :punctuation { continue }
    if paragraph.kind_at(at - 1) != :punctuation { side = side_of_run(paragraph, at) }
    if faces.tears_end(paragraph, at) is some(end) { tears_end = end }
    if at < tears_end or not all_marks.has(piece.base) { continue }

    can_stray = if is_unspaced { not is_ending } else { is_double_between_words(paragraph, at) }
    handle(:mark(mark_of(paragraph, at, side, can_stray)))
  }
}

fn mark_of(paragraph: Reading, at: Size, side: Side, can_stray: Bool) -> Mark {
  piece = paragraph.pieces[at]
  ends_phrase = side is :trailing
    or (side is :squeezed
      and paragraph.mark_at(at + 1) is some(',' | ';' | '!' | '?' | '、' | '。'))
  Mark {
    base: piece.base,
    at,
    words_before: piece.words_before,
    can_open: pair_opened(paragraph, at, side),
    can_close: can_close(paragraph, at, side),
    can_stray,
    ends_phrase,
    is_unclear: is_straight(piece.base) and side is :squeezed and not ends_phrase,
  }
}

fn is_straight(mark: Char) -> Bool { mark is '"' | '\'' }

// Where a run of punctuation is. It leads a word if it touches only the one after it, trails if it
// touches only the one before, and is squeezed if it touches both.
type Side = leading | trailing | squeezed | apart

fn side_of_run(paragraph: Reading, start: Size) -> Side {
  var end = start
  while paragraph.kind_at(end) == :punctuation { end += 1 }
  match (paragraph.is_gap(start - 1), paragraph.is_gap(end)) {
    (true, false) => :leading
    (false, true) => :trailing
    (false, false) => :squeezed
    (true, true) => :apart
  }
}

// Where spaces show which way the marks face, one that does nothing is an apostrophe or an inch.
// But a double mark that touches two words is neither.
fn is_double_between_words(paragraph: Reading, at: Size) -> Bool {
  paragraph.mark_at(at) == '"' and paragraph.is_word(at - 1) and paragraph.is_word(at + 1)
}

// The other marks open a quotation in one language and close it in another, as in «a» and »a«.
fn has_one_use(mark: Char) -> Bool { mark is '„' | '「' | '」' | '『' | '』' }

fn pair_opened(paragraph: Reading, at: Size, side: Side) -> Pair? {
  mark = paragraph.pieces[at].base
  pair = try Pair.all.first_where(each => each.opening == mark)
  if can_open(paragraph, at, side) { pair } else { none }
}

fn can_open(paragraph: Reading, at: Size, side: Side) -> Bool {
  mark = paragraph.pieces[at].base
  if has_one_use(mark) { return true }
  if paragraph.mark_at(at + 1) == ')' { return false }  // As in the face (^^').
  if side is :trailing and not introduces(paragraph.pieces[at - 1].base) { return false }
  if kind_of(mark) == :single and begins_elision(paragraph, at) { return false }

  // A straight mark faces neither way, so its neighbors have to show that it opens.
  not is_straight(mark) or (paragraph.kind_at(at - 1) != :letter and not paragraph.is_gap(at + 1))
}

// A quotation can follow one of these with no gap, as in l’« avis ».
fn introduces(mark: Char) -> Bool { mark == ':' or spelling.is_apostrophe(mark) }

fn can_close(paragraph: Reading, at: Size, side: Side) -> Bool {
  mark = paragraph.pieces[at].base
  if side is :leading { return has_one_use(mark) }
  if not is_straight(mark) and mark != '’' { return true }

  faces_forward = paragraph.is_gap(at - 1) and not paragraph.is_gap(at + 1)
  not faces_forward and paragraph.kind_at(at + 1) != :letter
}

// Returns whether a mark stands for missing letters, as in 'em or '90s.
fn begins_elision(paragraph: Reading, at: Size) -> Bool {
  next = paragraph.pieces.get(at + 1) else return false
  if next.kind is not :letter { return false }

  next.base.is_digit() or (paragraph.spelling_at(at + 1) is some(word) and elided_words.has(word))
}

const elided_words: List<Text> = [
  "bout", "cause", "cos", "coz", "cuz", "em", "n", "s", "til", "till", "tis", "twas",
]
