// Draws a post with its passages underlined.
import unicode
import ./evidence { Exhibit, Group, Role }
import ./post { Post }
import ./report
import ./span { Span }

// Where passages overlap, the first of these is the one that's drawn.
table Ink  | underline: Str | color: Str {
  evidence | "^"            | "\u{1b}[1;31m"
  alive    | "."            | "\u{1b}[33m"
  canceled | "~"            | "\u{1b}[32m"
  context  | "-"            | "\u{1b}[36m"
}

const reset_color = "\u{1b}[0m"
const row_width = 76

pub const legend = "^^^ evidence   ... other match   ~~~ canceled   --- what canceled it\n"

table ink_for(role: Role) -> Ink {
  :evidence                     => :evidence
  :found or :overlap or :repeat => :alive
  :canceled                     => :canceled
}

// A range of the post's bytes to underline.
data Stroke { start: Int, end: Int, ink: Ink }

// One character as a reader sees it. `start..end` is its range of the post's bytes.
data Cell {
  text: Text,
  width: Int,
  ink: Ink?,
  is_line_break: Bool,
  start: ProofOnly<Int>,
  end: ProofOnly<Int>,
}

pub fn draw(post: Post, groups: [Group], has_color: Bool) -> Text {
  all = inked_cells(post, groups)
  var output = ""
  for line in all.split_where(cell => cell.is_line_break) {
    var start = 0
    loop {
      end = start + row_size(line[start..])
      output.add(draw_row(line[start..end], has_color))
      if end == line.size { break }
      start = end
    }
  }

  output
}

// The byte is in the passage, which runs from its first word's start to its last word's end, or
// else in an item that the passage has all the words of.
spec fn has_byte(post: Post, span: Span, at: Int) -> Bool {
  span.end <= post.words.size
    and (post.words[span.start].start.byte <= at < post.words[span.end - 1].end.byte
      or any item in post.items {
        span.contains(item.span) and item.start.byte <= at < item.end.byte
      })
}

// This is what the legend says of each ink.
spec fn calls_for(post: Post, exhibit: Exhibit, ink: Ink, at: Int) -> Bool {
  match ink {
    :evidence => exhibit.role is :evidence and has_byte(post, exhibit.span, at)
    :alive => exhibit.role is :found | :overlap | :repeat and has_byte(post, exhibit.span, at)
    :canceled => exhibit.role is :canceled and has_byte(post, exhibit.span, at)
    :context => exhibit.cause is some(cause) and has_byte(post, cause.by, at)
  }
}

spec fn is_called_for(post: Post, groups: [Group], ink: Ink, at: Int) -> Bool {
  any group in groups {
    any exhibit in group.exhibits { calls_for(post, exhibit, ink, at) }
  }
}

fn inked_cells(post: Post, groups: [Group]) -> List<Cell> {
  // The cells show all of the post's characters, in order.
  claim are_in_a_row(post.text, result) and end_of(result) == post.text.size
  claim every cell in result {
    cell.text == report.printable(post.text[cell.start..cell.end])
  }

  // A cell is one character, so an ink that's chosen at its start can't spill onto another.
  claim every cell in result {
    cell.end - cell.start == unicode.first_graphemes(post.text[cell.start..], 1).size
  }

  // A character is only underlined for a passage that it's in.
  claim every cell in result {
    if cell.ink is some(ink) { is_called_for(post, groups, ink, cell.start) }
  }

  // A passage is underlined all the way, in its own ink or in one that takes precedence.
  claim every cell in result {
    every ink: Ink {
      if is_called_for(post, groups, ink, cell.start) { is_at_least(cell.ink, ink) }
    }
  }

  cells(post.text, strokes(post, groups))
}

spec fn are_in_a_row(text: [u8], all: [Cell]) -> Bool {
  every i, cell in all {
    cell.start == (if i == 0 { 0 } else { all[i - 1].end })
      and 0 <= cell.start < cell.end <= text.size
      and is_utf8(text[cell.start..cell.end])
  }
}

spec fn end_of(all: [Cell]) -> Int {
  if all.size == 0 { 0 } else { all[all.size - 1].end }
}

spec fn is_at_least(drawn: Ink?, ink: Ink) -> Bool { drawn is some(top) and Int(top) <= Int(ink) }

spec fn is_stroked(all: [Stroke], ink: Ink, at: Int) -> Bool {
  any each in all { each.ink == ink and each.start <= at < each.end }
}

spec fn is_by_start(all: [Stroke]) -> Bool {
  every j in 0..all.size {
    every i in 0..j { all[i].start <= all[j].start }
  }
}

fn stroke(post: Post, span: Span, ink: Ink) -> Stroke {
  (start, end) = post.offsets(span)
  Stroke { start: start.byte, end: end.byte, ink }
}

fn strokes(post: Post, groups: [Group]) -> List<Stroke> {
  claim is_by_start(result)
  claim every ink: Ink {
    every at: Int {
      is_stroked(result, ink, at) == is_called_for(post, groups, ink, at)
    }
  }

  var all = List<Stroke>()
  for done, group in groups {
    invariant every ink: Ink {
      every at: Int {
        is_stroked(all, ink, at) == is_called_for(post, groups[..done], ink, at)
      }
    }

    for drawn, exhibit in group.exhibits {
      invariant every ink: Ink {
        every at: Int {
          is_stroked(all, ink, at)
            == (is_called_for(post, groups[..done], ink, at)
              or any each in group.exhibits[..drawn] { calls_for(post, each, ink, at) })
        }
      }

      all.push(stroke(post, exhibit.span, ink_for(exhibit.role)))
      if exhibit.cause is some(cause) { all.push(stroke(post, cause.by, :context)) }
    }
  }

  all.sort_by_int(each => each.start)
  all
}

// The cell has the first of the inks that reach it, or none if none does.
spec fn has_top_ink(cell: Cell, all: [Stroke]) -> Bool {
  (if cell.ink is some(ink) { is_stroked(all, ink, cell.start) }) and every each in all {
    if each.start <= cell.start < each.end { is_at_least(cell.ink, each.ink) }
  }
}

spec fn are_ends(ends: [Int], begun: [Stroke]) -> Bool {
  ends.size == 4 and (every each in begun { each.end <= ends[Int(each.ink)] }) and every ink: Ink {
    ends[Int(ink)] == 0 or any each in begun { each.ink == ink and each.end == ends[Int(ink)] }
  }
}

fn cells(text: Str, by_start: [Stroke]) -> List<Cell> {
  proved require is_by_start(by_start)
  claim every cell in result { has_top_ink(cell, by_start) }
  claim are_in_a_row(text, result) and end_of(result) == text.size
  claim every cell in result { cell.text == report.printable(text[cell.start..cell.end]) }
  claim every cell in result {
    cell.end - cell.start == unicode.first_graphemes(text[cell.start..], 1).size
  }

  var all = List<Cell>(), at = 0, next = 0
  var ends = List.filled(Ink.all.size, 0)  // How far each ink runs, by the strokes begun so far.
  while at < text.size {
    invariant 0 <= at and 0 <= next <= by_start.size and are_ends(ends, by_start[..next])
    invariant every each in by_start[..next] { each.start <= at }
    invariant at <= text.size and are_in_a_row(text, all) and at == end_of(all)

    grapheme = unicode.first_graphemes(text[at..], 1)

    while by_start.get(next) is some(begun) and begun.start <= at {
      invariant every each in by_start[..next] { each.start <= at }

      ends[Int(begun.ink)] = max(ends[Int(begun.ink)], begun.end)
      next += 1
    }

    shown = report.printable(grapheme)
    all.push(Cell {
      text: shown,
      width: unicode.display_width(shown),
      ink: Ink.all.first_where(ink => ends[Int(ink)] > at),
      is_line_break: grapheme is "\n" | "\r\n",
      start: proof_only(at),
      end: proof_only(at + grapheme.size),
    })

    at += grapheme.size
  }

  all
}

// Returns how many cells go on the next row. It ends after a space, unless one word fills it.
fn row_size(rest: [Cell]) -> Int {
  var width = 0, after_space: Int? = none
  for at, cell in rest {
    width += cell.width
    if width > row_width and at > 0 { return after_space else at }
    if cell.text == " " { after_space = at + 1 }
  }

  rest.size
}

// Only a post's own text follows a "|", so a post can't fake an underline.
fn draw_row(row: [Cell], has_color: Bool) -> Text {
  var text = "  | ", underline = "    "
  for run in row.chunks_by(cell => cell.ink) {
    typed = run.map(cell => cell.text[..]).join("")
    ink = run[0].ink
    text.add(if has_color and ink is some(used) { used.color + typed + reset_color } else { typed })
    underline.add((ink?.underline else " ").repeat(run.sum(cell => cell.width)))
  }

  if underline.is_blank() { return "{text.trim_end()}\n" }
  "{text.trim_end()}\n{underline.trim_end()}\n"
}
