// Finds quoted passages, by pairing a paragraph's marks. Policies use these to cancel matches, so a
// doubtful one doesn't count: a mark that's never closed quotes nothing.
import ./doubt { Doubt }
import ./marks { Mark, Pair, kind_of }
import ./paragraphs { Paragraph }
import ./reading { Reading }
import ./span { Span }

// A quotation that has begun.
data Open { pair: Pair, mark: Mark }

// How far the pairing of a paragraph's marks has got.
data Pairing { found: List<Span> = [], open: List<Open> = [], doubt: Doubt }

// What a mark does. One that closes has the position of its quotation among the open ones.
type Role = opens(Pair) | closes(depth: Size) | strays | idle

// Returns a post's quotations, which may nest. A paragraph of quoted lines is one too.
pub fn find(reading: Reading, all_paragraphs: [Paragraph]) -> List<Span> {
  var found = List<Span>()
  for paragraph in all_paragraphs {
    found.append(between_marks(reading.part(paragraph.start, paragraph.end)))

    start = reading.pieces[paragraph.start].words_before
    end = reading.pieces[paragraph.end - 1].words_so_far()
    if paragraph.is_quoted and start < end { found.push(Span { start, end }) }
  }

  found
}

fn between_marks(paragraph: Reading) -> List<Span> {
  var pairing = Pairing { doubt: Doubt() }
  marks.each_clue(paragraph, clue => match clue {
    :mark(mark) => pairing.read_mark(mark)
    :ending => pairing.doubt.add_ending()
    :inner_mark(at) => pairing.doubt.add_stray(:single, at)
  })

  if not pairing.open.any(each => each.pair is :single) { pairing.release_held() }
  pairing.found
}

fn Pairing.read_mark(edit self, mark: Mark) {
  role = @role_of(mark)
  @doubt.clear_by(mark)  // This comes first, so that a stray mark can't clear the doubt it raises.
  match role {
    :opens(pair) => @begin(pair, mark)
    :closes(depth) => @close(depth, mark)
    :strays => if kind_of(mark.base) is some(kind) { @doubt.add_stray(kind, mark.at) }
    :idle => {}
  }
}

fn Pairing.role_of(self, mark: Mark) -> Role {
  is_suspect = @doubt.suspects(mark)
  if is_suspect and mark.is_unclear { return :strays }
  if @open.find_last_where(each => mark.closes(each.pair)) is some(depth) { return :closes(depth) }
  if is_suspect and mark.ends_phrase { return :idle }

  // A straight mark that seems to open may be the end of a quotation that's already open.
  is_second = mark.can_stray
    and mark.is_straight()
    and @open.any(each => kind_of(each.mark.base) == kind_of(mark.base))
  if mark.can_open is some(pair) and not is_second { return :opens(pair) }
  if mark.can_stray { :strays } else { :idle }
}

fn Pairing.begin(edit self, pair: Pair, mark: Mark) {
  @open.retain(each => each.pair != pair)  // An earlier mark of this pair was never closed.
  @open.push(Open { pair, mark })
}

fn Pairing.close(edit self, depth: Size, closing: Mark) {
  opening = @open[depth].mark
  if opening.words_before < closing.words_before and not @doubt.spoils(opening, closing) {
    quotation = Span { start: opening.words_before, end: closing.words_before }
    if not @doubt.hold(quotation, closing) { @found.push(quotation) }
  }

  if kind_of(closing.base) == :single and closing.ends_phrase { @release_held() }
  @open.truncate(depth)
}

fn Pairing.release_held(edit self) { @found.append(@doubt.release()) }
