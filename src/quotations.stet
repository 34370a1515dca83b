// Finds quoted passages. Policies use these to cancel matches, so a doubtful one doesn't count: a
// mark that's never closed quotes nothing.
import ./faces
import ./span { Span }
import ./spelling
import ./words { Piece, Word, is_gap }

// Editors curl some marks and not others, so a straight mark can close a curly one.
table Pair     | opening: Char | closing: Char | other_closing: Char? {
  double       | '"'           | '"'           | '”'
  curly_double | '“'           | '”'           | '"'
  low_double   | '„'           | '“'           | '”'
  single       | '\''          | '\''          | '’'
  curly_single | '‘'           | '’'           | '\''
  angle        | '«'           | '»'           | none
  corner       | '「'          | '」'          | none
  white_corner | '『'          | '』'          | none
}

// A quotation that has begun. `start` is the position of its first word.
data Open { pair: Pair, start: Size }

// Where a run of punctuation is. It leads a word if it touches only the one after it, and trails if
// it touches only the one before.
type Side = leading | trailing | neither

// Returns the quotations of one paragraph, which may nest. `is_quoted` says that its lines are.
pub fn find(paragraph: [Piece], is_quoted: Bool, all_words: [Word]) -> List<Span> {
  var found = List<Span>(), open = List<Open>(), side = Side.neither, tears_end = 0
  for at, piece in paragraph {
    if piece.kind is not :punctuation { continue }
    if paragraph.get(at - 1)?.kind != :punctuation { side = side_of_run(paragraph, at) }
    if faces.tears_end(paragraph, at) is some(end) { tears_end = end }
    if at < tears_end { continue }

    here = piece.words_before
    if open.find_last_where(each => closes(each.pair, paragraph, at, side)) is some(depth) {
      add_unless_empty(edit found, open[depth].start, here)
      open.truncate(depth)
    } else if Pair.all.first_where(pair => opens(pair, paragraph, at, side, all_words))
        is some(pair) {
      open.retain(each => each.pair != pair)  // An earlier mark of this kind was never closed.
      open.push(Open { pair, start: here })
    }
  }

  if is_quoted and paragraph is [first, .., last] {
    add_unless_empty(edit found, first.words_before, last.words_so_far())
  }

  found
}

fn add_unless_empty(edit found: List<Span>, start: Size, end: Size) {
  if start < end { found.push(Span { start, end }) }
}

fn side_of_run(paragraph: [Piece], start: Size) -> Side {
  var end = start
  while paragraph.get(end)?.kind == :punctuation { end += 1 }
  match (is_gap(paragraph, start - 1), is_gap(paragraph, end)) {
    (true, false) => :leading
    (false, true) => :trailing
    else => :neither
  }
}

// The other marks open a quotation in one language and close it in another, as in «a» and »a«.
fn has_one_use(mark: Char) -> Bool { mark is '„' | '「' | '」' | '『' | '』' }

fn opens(pair: Pair, paragraph: [Piece], at: Size, side: Side, all_words: [Word]) -> Bool {
  if paragraph[at].base != pair.opening { return false }
  if has_one_use(pair.opening) { return true }
  if paragraph.get(at + 1)?.base == ')' { return false }  // As in the face (^^').
  if side is :trailing and not introduces(paragraph[at - 1].base) { return false }
  if pair is :single | :curly_single and begins_elision(paragraph, at, all_words) { return false }

  // A straight mark faces neither way, so its neighbors have to show that it opens.
  pair is not :double | :single
    or (paragraph.get(at - 1)?.kind != :letter and not is_gap(paragraph, at + 1))
}

// A quotation can follow one of these with no gap, as in l’« avis ».
fn introduces(mark: Char) -> Bool { mark == ':' or spelling.is_apostrophe(mark) }

fn closes(pair: Pair, paragraph: [Piece], at: Size, side: Side) -> Bool {
  mark = paragraph[at].base
  if mark != pair.closing and mark != pair.other_closing { return false }
  if side is :leading { return has_one_use(mark) }
  if mark is not '"' | '\'' | '’' { return true }

  faces_forward = is_gap(paragraph, at - 1) and not is_gap(paragraph, at + 1)
  not faces_forward and paragraph.get(at + 1)?.kind != :letter
}

// Returns whether a mark stands for missing letters, as in 'em or '90s.
fn begins_elision(paragraph: [Piece], at: Size, all_words: [Word]) -> Bool {
  next = paragraph.get(at + 1) else return false
  if next.kind is not :letter { return false }

  next.base.is_digit() or elided_words.has(all_words[next.words_before].spelling)
}

const elided_words: List<Text> = [
  "bout", "cause", "cos", "coz", "cuz", "em", "n", "s", "til", "till", "tis", "twas",
]
