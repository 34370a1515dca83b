// Finds quoted passages. Policies use these to cancel matches, so a doubtful one doesn't count: a
// mark that's never closed quotes nothing.
import ./endings
import ./faces
import ./reading { Reading }
import ./span { Span }
import ./spelling

// Editors curl some marks and not others, so a straight mark can close a curly one.
table Pair     | opening: Char | closing: Char | other_closing: Char? {
  double       | '"'           | '"'           | '”'
  curly_double | '“'           | '”'           | '"'
  low_double   | '„'           | '“'           | '”'
  single       | '\''          | '\''          | '’'
  curly_single | '‘'           | '’'           | '\''
  angle        | '«'           | '»'           | none
  corner       | '「'          | '」'          | none
  white_corner | '『'          | '』'          | none
}

// Returns the straight mark that's the same as this one, or that can be typed for it.
table straight_form(mark: Char) -> Char? {
  '"' or '“'         => '"'
  '\'' or '‘' or '’' => '\''
  else               => none
}

pub fn is_single(mark: Char) -> Bool { straight_form(mark) == '\'' }

// A quotation that has begun. `start` is the position of its first word.
data Open { pair: Pair, start: Size, has_stray: Bool = false }

// How far the pairing of a paragraph's marks has got. A stray mark is one that seemed neither to
// open nor to close, but may have done either. `in_doubt` has the straight form of each recent one.
data Pairing {
  found: List<Span> = [],
  open: List<Open> = [],
  in_doubt: List<Char> = [],

  // With no spaces, an ending's apostrophe may be a quotation mark, as in 'Nike'T-shirt. A mark
  // that seems to close may then open, so its quotation is held until the later ones have paired.
  is_after_ending: Bool = false,
  held: List<Span> = [],
}

// Where a run of punctuation is. It leads a word if it touches only the one after it, trails if it
// touches only the one before, and is squeezed if it touches both.
type Side = leading | trailing | squeezed | apart

// Returns the quotations of one paragraph, which may nest. `is_quoted` says that its lines are.
pub fn find(paragraph: Reading, is_quoted: Bool) -> List<Span> {
  is_unspaced = paragraph.pieces.any(piece => piece.is_unspaced_letter())
  var pairing = Pairing {}, side = Side.apart, tears_end = 0
  for at, piece in paragraph.pieces {
    // A single mark between two letters is read as an apostrophe, but in 点击'OK'5分钟 it isn't
    // one.
    is_ending = is_unspaced and endings.is_at(paragraph, at)
    if is_ending {
      pairing.is_after_ending = true
    } else if is_unspaced and endings.has_inner_mark(paragraph, at) {
      pairing.add_stray('\'')
    }

    if piece.kind is not :punctuation { continue }
    if paragraph.kind_at(at - 1) != :punctuation { side = side_of_run(paragraph, at) }
    if faces.tears_end(paragraph, at) is some(end) { tears_end = end }
    if at < tears_end { continue }

    may_stray = if is_unspaced { not is_ending } else { is_double_between_words(paragraph, at) }
    pairing.read_mark(paragraph, at, side, may_stray)
  }

  if not pairing.open.any(each => each.pair is :single) { pairing.release_held() }
  if is_quoted and paragraph.pieces is [first, .., last] {
    add_unless_empty(edit pairing.found, first.words_before, last.words_so_far())
  }

  pairing.found
}

fn Pairing.read_mark(edit self, paragraph: Reading, at: Size, side: Side, may_stray: Bool) {
  mark = paragraph.pieces[at].base
  here = paragraph.pieces[at].words_before
  is_in_doubt = @in_doubt.has(mark)
  ends_doubt = is_in_doubt and ends_phrase(paragraph, at, side)
  if is_in_doubt and side is :squeezed and not ends_doubt { return @add_stray(mark) }

  if @open.find_last_where(each => closes(each.pair, paragraph, at, side)) is some(depth) {
    closed = @open[depth]
    is_sure = not closed.has_stray or (closed.pair is :curly_double and mark == '”')
    may_open = mark == '\'' and side is :squeezed and not ends_phrase(paragraph, at, side)
    if is_sure {
      edit list = if @is_after_ending and may_open { @held } else { @found }
      add_unless_empty(edit list, closed.start, here)
    }

    if straight_form(mark) == '\'' and ends_phrase(paragraph, at, side) { @release_held() }
    @open.truncate(depth)
  } else if not ends_doubt {
    // A straight mark that seems to open may be the end of a quotation that's already open.
    is_second = may_stray and @open.any(each => straight_form(each.pair.opening) == mark)
    if not is_second
        and Pair.all.first_where(pair => opens(pair, paragraph, at, side)) is some(pair) {
      @open.retain(each => each.pair != pair)  // An earlier mark of this kind was never closed.
      @open.push(Open { pair, start: here })
    } else if may_stray and straight_form(mark) is some(straight) {
      @add_stray(straight)
    }
  }

  if ends_doubt { @in_doubt.retain(each => each != mark) }
}

fn Pairing.add_stray(edit self, straight: Char) {
  @in_doubt.push_unique(straight)
  if straight == '\'' { @held.clear() }
  for edit each in @open {
    if straight_form(each.pair.opening) == straight { each.has_stray = true }
  }
}

// The single marks so far have all paired, so the apostrophes among them were just that.
fn Pairing.release_held(edit self) {
  @found.append(replace(edit @held, []))
  @is_after_ending = false
}

// Where spaces show which way the marks face, one that does nothing is an apostrophe or an inch.
// But a double mark that touches two words is neither.
fn is_double_between_words(paragraph: Reading, at: Size) -> Bool {
  paragraph.mark_at(at) == '"' and paragraph.is_word(at - 1) and paragraph.is_word(at + 1)
}

// Whatever came earlier, no quotation begins at a mark that's placed like this.
fn ends_phrase(paragraph: Reading, at: Size, side: Side) -> Bool {
  side is :trailing
    or (side is :squeezed
      and paragraph.mark_at(at + 1) is some(',' | ';' | '!' | '?' | '、' | '。'))
}

fn add_unless_empty(edit found: List<Span>, start: Size, end: Size) {
  if start < end { found.push(Span { start, end }) }
}

fn side_of_run(paragraph: Reading, start: Size) -> Side {
  var end = start
  while paragraph.kind_at(end) == :punctuation { end += 1 }
  match (paragraph.is_gap(start - 1), paragraph.is_gap(end)) {
    (true, false) => :leading
    (false, true) => :trailing
    (false, false) => :squeezed
    (true, true) => :apart
  }
}

// The other marks open a quotation in one language and close it in another, as in «a» and »a«.
fn has_one_use(mark: Char) -> Bool { mark is '„' | '「' | '」' | '『' | '』' }

fn opens(pair: Pair, paragraph: Reading, at: Size, side: Side) -> Bool {
  if paragraph.pieces[at].base != pair.opening { return false }
  if has_one_use(pair.opening) { return true }
  if paragraph.mark_at(at + 1) == ')' { return false }  // As in the face (^^').
  if side is :trailing and not introduces(paragraph.pieces[at - 1].base) { return false }
  if pair is :single | :curly_single and begins_elision(paragraph, at) { return false }

  // A straight mark faces neither way, so its neighbors have to show that it opens.
  pair is not :double | :single
    or (paragraph.kind_at(at - 1) != :letter and not paragraph.is_gap(at + 1))
}

// A quotation can follow one of these with no gap, as in l’« avis ».
fn introduces(mark: Char) -> Bool { mark == ':' or spelling.is_apostrophe(mark) }

fn closes(pair: Pair, paragraph: Reading, at: Size, side: Side) -> Bool {
  mark = paragraph.pieces[at].base
  if mark != pair.closing and mark != pair.other_closing { return false }
  if side is :leading { return has_one_use(mark) }
  if mark is not '"' | '\'' | '’' { return true }

  faces_forward = paragraph.is_gap(at - 1) and not paragraph.is_gap(at + 1)
  not faces_forward and paragraph.kind_at(at + 1) != :letter
}

// Returns whether a mark stands for missing letters, as in 'em or '90s.
fn begins_elision(paragraph: Reading, at: Size) -> Bool {
  next = paragraph.pieces.get(at + 1) else return false
  if next.kind is not :letter { return false }

  next.base.is_digit() or (paragraph.spelling_at(at + 1) is some(word) and elided_words.has(word))
}

const elided_words: List<Text> = [
  "bout", "cause", "cos", "coz", "cuz", "em", "n", "s", "til", "till", "tis", "twas",
]
