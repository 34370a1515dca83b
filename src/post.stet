// A post, read into words, sentences, quotations and items.
import ./glyphs { Offset, is_range }
import ./items { Item }
import ./layout { Layout }
import ./paragraphs
import ./quotations
import ./sentences
import ./sites { Sites, is_under }
import ./span { Span }
import ./spelling
import ./words { Word, are_placed }

pub type Post {
  pub readonly text: Text,
  pub readonly words: List<Word>,
  pub readonly layout: Layout,
  pub readonly quotations: List<Span>,
  pub readonly items: List<Item>,
}
  claim are_placed(@text, @words)
  claim items.are_placed(@text, @words, @items)

  // The words that count as one toward a distance are just those of one item.
  claim every position: Size {
    @layout.continuations.has(position) == continues_item(@items, position)
  }

pub fn Post.new(text: Str, finds_items: Bool = true) -> Post {
  // A post keeps its text as it was typed, and each word points to what it was read from.
  claim result.text == text
  claim every word in result.words {
    word.spelling == spelling.normalize(text[word.start.byte..word.end.byte])
  }

  split = words.split(text)
  reading = split.reading(text)
  found = if finds_items { items.find(reading) } else { List<Item>() }
  all_paragraphs = paragraphs.find(reading)
  breaks = sentences.breaks(reading, all_paragraphs, found)
  quoted = quotations.find(reading, all_paragraphs)
  layout = Layout { breaks, continuations: continuations_of(found) }
  Post { text, words: split.words, layout, quotations: quoted, items: found }
}

// The word is in an item, and isn't its first.
spec fn continues_item(all: [Item], position: Int) -> Bool {
  any item in all { item.span.start < position < item.span.end }
}

fn continuations_of(all: [Item]) -> List<Size> {
  claim every position: Size { result.has(position) == continues_item(all, position) }

  var continuations = List<Size>()
  for item in all {
    for position in item.span.start + 1..item.span.end { continuations.push(position) }
  }

  continuations
}

pub fn Post.sentences(self) -> List<Span> {
  if @words.is_empty() { return [] }

  var found = List<Span>(), start: Size = 0
  for end in @layout.breaks {
    found.push(Span { start, end })
    start = end
  }

  found.push(Span { start, end: @words.size })
  found
}

pub fn Post.items_of(self, kind: items.Kind) -> List<Span> {
  @items.filter(item => item.kind == kind).map(item => item.span)
}

pub fn Post.begins_sentence(self, position: Size) -> Bool {
  breaks = @layout.breaks
  position == 0 or breaks.get(breaks.partition_point(each => each < position)) == position
}

// Returns the item that a word is in.
fn Post.item_at(self, position: Int) -> read Item? {
  item = try @items.get(@items.partition_point(each => each.span.end <= position))
  if item.span.start <= position { item } else { none }
}

// The passage is a link or an email whose host is one of the sites, or is under one.
pub spec fn is_to(post: Post, span: Span, sites: Sites) -> Bool {
  any item in post.items {
    item.span == span
      and item.host is some(host)
      and any site in sites.hosts { is_under(host, site) }
  }
}

pub fn Post.goes_to(self, span: Span, sites: Sites) -> Bool {
  claim result == is_to(self, span, sites)

  item = @item_at(span.start) else return false
  item.span == span and item.host is some(host) and sites.covers(host)
}

// Returns where a passage starts and ends in the original text.
pub fn Post.offsets(self, span: Span) -> (Offset, Offset) {
  claim is_range(@text, result.0, result.1)

  // The range has all of the passage's words, and nothing of any other.
  claim every at, word in @words {
    if span.start <= at < span.end {
      result.0.byte <= word.start.byte and word.end.byte <= result.1.byte
    } else {
      word.end.byte <= result.0.byte or result.1.byte <= word.start.byte
    }
  }

  // It has all the characters of each item whose words it has, and no other margin.
  claim every item in @items {
    if span.contains(item.span) {
      result.0.byte <= item.start.byte and item.end.byte <= result.1.byte
    }
  }

  claim span.end <= @words.size
  claim result.0 == @words[span.start].start
    or any item in @items { span.contains(item.span) and result.0 == item.start }
  claim result.1 == @words[span.end - 1].end
    or any item in @items { span.contains(item.span) and result.1 == item.end }

  // An item is shown just as it was typed.
  claim every item in @items {
    if span == item.span { result == (item.start, item.end) }
  }

  var start = @words[span.start].start, end = @words[span.end - 1].end
  if @item_at(span.start) is some(item) and span.contains(item.span) { start = item.start }
  if @item_at(span.end - 1) is some(item) and span.contains(item.span) { end = item.end }
  (start, end)
}

// Returns a passage just as it was typed.
pub fn Post.typed(self, span: Span) -> Str {
  claim result.bytes == @text.bytes[@offsets(span).0.byte..@offsets(span).1.byte]

  (start, end) = @offsets(span)
  @text[start.byte..end.byte]
}
