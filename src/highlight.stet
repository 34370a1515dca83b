// Draws a post with its passages underlined.
import unicode
import ./evidence { Group, Role }
import ./post { Post }
import ./report
import ./span { Span }

// Where passages overlap, the first of these is the one that's drawn.
table Ink  | underline: Str | color: Str {
  evidence | "^"            | "\u{1b}[1;31m"
  alive    | "."            | "\u{1b}[33m"
  canceled | "~"            | "\u{1b}[32m"
  context  | "-"            | "\u{1b}[36m"
}

const reset_color = "\u{1b}[0m"
const row_width = 76

pub const legend = "^^^ evidence   ... other match   ~~~ canceled   --- what canceled it\n"

table ink_for(role: Role) -> Ink {
  :evidence          => :evidence
  :found or :overlap => :alive
  :canceled          => :canceled
}

// A range of the post's bytes to underline.
data Stroke { start: Int, end: Int, ink: Ink }

// One character as a reader sees it.
data Cell { text: Text, width: Int, ink: Ink?, is_line_break: Bool }

pub fn draw(post: Post, groups: [Group], has_color: Bool) -> Text {
  all = cells(post.text, strokes(post, groups))
  var output = ""
  for line in all.split_where(cell => cell.is_line_break) {
    var start = 0
    loop {
      end = start + row_size(line[start..])
      output.add(draw_row(line[start..end], has_color))
      if end == line.size { break }
      start = end
    }
  }

  output
}

fn stroke(post: Post, span: Span, ink: Ink) -> Stroke {
  (start, end) = post.offsets(span)
  Stroke { start: start.byte, end: end.byte, ink }
}

fn strokes(post: Post, groups: [Group]) -> List<Stroke> {
  var all = List<Stroke>()
  for group in groups {
    for exhibit in group.exhibits {
      all.push(stroke(post, exhibit.span, ink_for(exhibit.role)))
      if exhibit.cause is some(cause) { all.push(stroke(post, cause.by, :context)) }
    }
  }

  all.sort_by_int(each => each.start)
  all
}

fn cells(text: Str, by_start: [Stroke]) -> List<Cell> {
  var all = List<Cell>(), at = 0, next = 0
  var ends = List.filled(Ink.all.size, 0)  // How far each ink runs, by the strokes begun so far.
  for grapheme in unicode.graphemes(text) {
    while by_start.get(next) is some(begun) and begun.start <= at {
      ends[Int(begun.ink)] = max(ends[Int(begun.ink)], begun.end)
      next += 1
    }

    shown = report.printable(grapheme)
    all.push(Cell {
      text: shown,
      width: unicode.display_width(shown),
      ink: Ink.all.first_where(ink => ends[Int(ink)] > at),
      is_line_break: grapheme is "\n" | "\r\n",
    })

    at += grapheme.size
  }

  all
}

// Returns how many cells go on the next row. It ends after a space, unless one word fills it.
fn row_size(rest: [Cell]) -> Int {
  var width = 0, after_space: Int? = none
  for at, cell in rest {
    width += cell.width
    if width > row_width and at > 0 { return after_space else at }
    if cell.text == " " { after_space = at + 1 }
  }

  rest.size
}

// Only a post's own text follows a "|", so a post can't fake an underline.
fn draw_row(row: [Cell], has_color: Bool) -> Text {
  var text = "  | ", underline = "    "
  for run in row.chunks_by(cell => cell.ink) {
    typed = run.map(cell => cell.text[..]).join("")
    ink = run[0].ink
    text.add(if has_color and ink is some(used) { used.color + typed + reset_color } else { typed })
    underline.add((ink?.underline else " ").repeat(run.sum(cell => cell.width)))
  }

  if underline.is_blank() { return "{text.trim_end()}\n" }
  "{text.trim_end()}\n{underline.trim_end()}\n"
}
