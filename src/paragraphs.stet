// Finds a post's paragraphs, and which of them are quoted lines. No sentence or quotation runs from
// one into the next.
import ./reading { Reading }

// A range of pieces, which begins with a visible one.
pub data Paragraph { start: Size, end: Size, is_quoted: Bool }

// A paragraph ends at a blank line, and where quoted lines meet ordinary ones.
pub fn find(reading: Reading) -> List<Paragraph> {
  var found = List<Paragraph>(), line_breaks = 0
  for at, piece in reading.pieces {
    if piece.kind is :line_break { line_breaks += 1 }
    if piece.kind is :line_break | :space { continue }

    begins_line = found.is_empty() or line_breaks > 0
    is_quoted = begins_line and is_quoted_line(reading, at)
    if edit found.last() is some(current)
        and (line_breaks == 0 or (line_breaks == 1 and current.is_quoted == is_quoted)) {
      current.end = at + 1
    } else {
      found.push(Paragraph { start: at, end: at + 1, is_quoted })
    }

    line_breaks = 0
  }

  found
}

// A reply marks the lines that it quotes with ">", but the face in ">_< oh" and the arrows in
// ">>> BUY <<<" quote nobody. `start` is a line's first visible piece.
fn is_quoted_line(reading: Reading, start: Size) -> Bool {
  if reading.mark_at(start) != '>' { return false }

  rest = reading.pieces[start..]
  line = rest[..(rest.find_where(piece => piece.kind is :line_break) else rest.size)]
  line.first_where(piece => piece.base != '>')?.kind != :punctuation
    and line.last_where(piece => piece.kind is not :space)?.base != '<'
}
