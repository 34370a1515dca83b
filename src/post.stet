// A post, read into words, sentences, quotations and items.
import ./glyphs { Offset, is_range }
import ./items { Item }
import ./layout { Layout }
import ./property { Property }
import ./quotations
import ./reading { Piece, Reading }
import ./sites { Sites, is_under }
import ./span { Span }
import ./spelling
import ./words { Word, are_placed }

pub type Post {
  pub readonly text: Text,
  pub readonly words: List<Word>,
  pub readonly layout: Layout,
  pub readonly quotations: List<Span>,
  pub readonly items: List<Item>,
}
  claim are_placed(@text, @words)
  claim items.are_placed(@text, @words, @items)

  // The words that count as one toward a distance are just those of one item.
  claim every position: Size {
    @layout.joins.has(position) == continues_item(@items, position)
  }

pub fn Post.new(text: Str, finds_items: Bool = true) -> Post {
  // A post keeps its text as it was typed, and each word points to what it was read from.
  claim result.text == text
  claim every word in result.words {
    word.spelling == spelling.normalize(text[word.start.byte..word.end.byte])
  }

  split = words.split(text)
  reading = split.reading(text)
  found = if finds_items { items.find(reading) } else { List<Item>() }
  (breaks, quoted) = breaks_and_quotations(reading, found)
  layout = Layout { breaks, joins: joins_of(found) }
  Post { text, words: split.words, layout, quotations: quoted, items: found }
}

fn breaks_and_quotations(reading: Reading, all_items: [Item]) -> (List<Size>, List<Span>) {
  var breaks = List<Size>(), quoted = List<Span>()
  for paragraph in paragraphs(reading.pieces) {
    pieces = reading.pieces[paragraph.start..paragraph.end]
    breaks.push(pieces[0].words_before)
    for at, piece in pieces {
      if ends_sentence(pieces, at, reading.words) and not is_in_item(piece, all_items) {
        breaks.push(piece.words_before)
      }
    }

    quoted.append(
      quotations.find(reading.part(paragraph.start, paragraph.end), paragraph.is_quoted)
    )
  }

  breaks.retain(position => 0 < position < reading.words.size)
  breaks.dedup()
  (breaks, quoted)
}

// The word is in an item, and isn't its first.
spec fn continues_item(all: [Item], position: Int) -> Bool {
  any item in all { item.span.start < position < item.span.end }
}

fn joins_of(all: [Item]) -> List<Size> {
  claim every position: Size { result.has(position) == continues_item(all, position) }

  var joins = List<Size>()
  for item in all {
    for position in item.span.start + 1..item.span.end { joins.push(position) }
  }

  joins
}

pub fn Post.sentences(self) -> List<Span> {
  if @words.is_empty() { return [] }

  var sentences = List<Span>(), start: Size = 0
  for end in @layout.breaks {
    sentences.push(Span { start, end })
    start = end
  }

  sentences.push(Span { start, end: @words.size })
  sentences
}

pub fn Post.items_of(self, kind: items.Kind) -> List<Span> {
  @items.filter(item => item.kind == kind).map(item => item.span)
}

pub fn Post.begins_sentence(self, position: Size) -> Bool {
  breaks = @layout.breaks
  position == 0 or breaks.get(breaks.partition_point(each => each < position)) == position
}

// Returns the item that a word is in.
fn Post.item_at(self, position: Int) -> read Item? {
  item = try @items.get(@items.partition_point(each => each.span.end <= position))
  if item.span.start <= position { item } else { none }
}

// The passage is a link or an email whose host is one of the sites, or is under one.
pub spec fn is_to(post: Post, span: Span, sites: Sites) -> Bool {
  any item in post.items {
    item.span == span
      and item.host is some(host)
      and any site in sites.hosts { is_under(host, site) }
  }
}

pub fn Post.goes_to(self, span: Span, sites: Sites) -> Bool {
  claim result == is_to(self, span, sites)

  item = @item_at(span.start) else return false
  item.span == span and item.host is some(host) and sites.covers(host)
}

// Returns where a passage starts and ends in the original text.
pub fn Post.offsets(self, span: Span) -> (Offset, Offset) {
  claim is_range(@text, result.0, result.1)

  // The range has all of the passage's words, and nothing of any other.
  claim every at, word in @words {
    if span.start <= at < span.end {
      result.0.byte <= word.start.byte and word.end.byte <= result.1.byte
    } else {
      word.end.byte <= result.0.byte or result.1.byte <= word.start.byte
    }
  }

  // It has all the characters of each item whose words it has, and no other margin.
  claim every item in @items {
    if span.contains(item.span) {
      result.0.byte <= item.start.byte and item.end.byte <= result.1.byte
    }
  }

  claim span.end <= @words.size
  claim result.0 == @words[span.start].start
    or any item in @items { span.contains(item.span) and result.0 == item.start }
  claim result.1 == @words[span.end - 1].end
    or any item in @items { span.contains(item.span) and result.1 == item.end }

  // An item is shown just as it was typed.
  claim every item in @items {
    if span == item.span { result == (item.start, item.end) }
  }

  var start = @words[span.start].start, end = @words[span.end - 1].end
  if @item_at(span.start) is some(item) and span.contains(item.span) { start = item.start }
  if @item_at(span.end - 1) is some(item) and span.contains(item.span) { end = item.end }
  (start, end)
}

// Returns a passage just as it was typed.
pub fn Post.typed(self, span: Span) -> Str {
  claim result.bytes == @text.bytes[@offsets(span).0.byte..@offsets(span).1.byte]

  (start, end) = @offsets(span)
  @text[start.byte..end.byte]
}

// A range of pieces, which begins with a visible one.
data Paragraph { start: Size, end: Size, is_quoted: Bool }

// A paragraph ends at a blank line, and where quoted lines meet ordinary ones.
fn paragraphs(pieces: [Piece]) -> List<Paragraph> {
  var found = List<Paragraph>(), line_breaks = 0
  for at, piece in pieces {
    if piece.kind is :line_break { line_breaks += 1 }
    if piece.kind is :line_break | :space { continue }

    begins_line = found.is_empty() or line_breaks > 0
    is_quoted = begins_line and is_quoted_line(pieces[at..])
    if edit found.last() is some(current)
        and (line_breaks == 0 or (line_breaks == 1 and current.is_quoted == is_quoted)) {
      current.end = at + 1
    } else {
      found.push(Paragraph { start: at, end: at + 1, is_quoted })
    }

    line_breaks = 0
  }

  found
}

// A reply marks the lines that it quotes with ">", but the face in ">_< oh" and the arrows in
// ">>> BUY <<<" quote nobody. `rest` runs from a line's first visible piece to the end of the post.
fn is_quoted_line(rest: [Piece]) -> Bool {
  if rest[0].base != '>' { return false }

  line = rest[..(rest.find_where(piece => piece.kind is :line_break) else rest.size)]
  line.first_where(piece => piece.base != '>')?.kind != :punctuation
    and line.last_where(piece => piece.kind is not :space)?.base != '<'
}

const sentence_endings = Property("Sentence_Terminal")

fn ends_sentence(pieces: [Piece], at: Size, all_words: [Word]) -> Bool {
  if pieces[at].kind is not :punctuation { return false }
  match pieces[at].base {
    '.' => pieces.get(at + 1)?.kind != :letter  // As in "3.50" or "example.com".
      and not ends_with_abbreviation(pieces[..at], all_words)
    '…' | '︙' => true
    mark => sentence_endings.has(mark)
  }
}

fn is_in_item(piece: Piece, all: [Item]) -> Bool {
  begun = all.partition_point(item => item.start.byte <= piece.start.byte)
  all[..begun].last() is some(item) and piece.start.byte < item.end.byte
}

fn ends_with_abbreviation(before: [Piece], all_words: [Word]) -> Bool {
  match before.last_items(3).map(piece => spelling_of(piece, all_words))[..] {
    [.., "mr" | "mrs" | "ms" | "dr" | "prof" | "vs"] | ["e", ".", "g"] | ["i", ".", "e"] => true
    else => false
  }
}

fn spelling_of(piece: Piece, all_words: [Word]) -> Text {
  if piece.kind is :letter { all_words[piece.words_before].spelling } else { "{piece.base}" }
}
