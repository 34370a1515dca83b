// Finds where a post's sentences end.
import ./items { Item }
import ./paragraphs { Paragraph }
import ./property { Property }
import ./reading { Piece, Reading }

// Returns the positions of the words that begin a sentence, apart from the post's first.
pub fn breaks(reading: Reading, all_paragraphs: [Paragraph], all_items: [Item]) -> List<Size> {
  var found = List<Size>()
  for each in all_paragraphs {
    paragraph = reading.part(each.start, each.end)
    found.push(paragraph.pieces[0].words_before)
    for at, piece in paragraph.pieces {
      if ends_sentence(paragraph, at) and not is_in_item(piece, all_items) {
        found.push(piece.words_before)
      }
    }
  }

  found.retain(position => 0 < position < reading.words.size)
  found.dedup()
  found
}

const sentence_endings = Property("Sentence_Terminal")

fn ends_sentence(paragraph: Reading, at: Size) -> Bool {
  piece = paragraph.pieces[at]
  if piece.kind is not :punctuation { return false }
  match piece.base {
    '.' => paragraph.kind_at(at + 1) != :letter  // As in "3.50" or "example.com".
      and not follows_abbreviation(paragraph, at)
    '…' | '︙' => true
    mark => sentence_endings.has(mark)
  }
}

fn follows_abbreviation(paragraph: Reading, period: Size) -> Bool {
  last = letters_at(paragraph, period - 1) else return false
  if last is "mr" | "mrs" | "ms" | "dr" | "prof" | "vs" { return true }

  paragraph.mark_at(period - 2) == '.'
    and (letters_at(paragraph, period - 3), last) is (some("e"), "g") | (some("i"), "e")
}

// A sign is no abbreviation, though ㎳ is spelled "ms".
fn letters_at(paragraph: Reading, at: Int) -> Str? {
  if paragraph.kind_at(at) == :letter { paragraph.spelling_at(at) } else { none }
}

fn is_in_item(piece: Piece, all: [Item]) -> Bool {
  begun = all.partition_point(item => item.start.byte <= piece.start.byte)
  all[..begun].last() is some(item) and piece.start.byte < item.end.byte
}
