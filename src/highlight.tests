import sim
import ./evidence
import ./matches { Cause }
import ./policy
import ./review { review }

fn drawn(text: Str, has_color: Bool = false) -> List<Text> {
  rules = policy.parse("""
    let scam = "gift card" unless after "no" within 1 word
    queue fraud when scam
    otherwise allow
    """)
  post = Post(text)
  draw(post, evidence.groups(rules, review(rules, post)), has_color).lines().map(line => "{line}")
}

test "underlines line up with wide, combining and invisible characters" {
  expect drawn("💰 No ｇｉｆｔ card, e\u{301}h? (gi\u{200b}ft ca\u{301}rd)") == [
    "  | 💰 No ｇｉｆｔ card, e\u{301}h? (gi\u{200b}ft ca\u{301}rd)",
    "       -- ~~~~~~~~~~~~~       ^^^^^^^^^",
  ]
}

test "a passage is underlined on each line that it reaches" {
  expect drawn("a\tgift\r\ncard\n\n^^^")
    == ["  | a gift", "      ^^^^", "  | card", "    ^^^^", "  |", "  | ^^^"]
}

test "a long line wraps at a space, and a long word wherever it has to" {
  expect drawn("x".repeat(70) + " gift card")
    == ["  | {"x".repeat(70)} gift", "{" ".repeat(75)}^^^^^", "  | card", "    ^^^^"]
  expect drawn("x".repeat(80)) == ["  | {"x".repeat(76)}", "  | xxxx"]
}

expect drawn("") == ["  |"]
expect drawn("a gift card!", has_color: true)[0] == "  | a \u{1b}[1;31mgift card\u{1b}[0m!"

fn exhibit(role: Role, start: Size, end: Size, by: Span? = none) -> Exhibit {
  span = Span { start, end }
  Exhibit {
    span,
    role,
    cause: by.map(context => Cause { exception: 0, target: span, by: context }),
  }
}

fn group_of(take exhibits: List<Exhibit>) -> Group { Group { name: "any", count: 0, exhibits } }

test "evidence that contains other evidence is underlined to its end" {
  groups = [group_of([exhibit(:evidence, 0, 4)]), group_of([exhibit(:evidence, 1, 2)])]
  expect draw(Post("send a gift card now"), groups, false)
    == "  | send a gift card now\n    ^^^^^^^^^^^^^^^^\n"
}

test "evidence is drawn over another match, that over a canceled one, and that over its cause" {
  layers = group_of([
    exhibit(:canceled, 0, 3, Span { start: 0, end: 4 }),
    exhibit(:overlap, 0, 2),
    exhibit(:evidence, 0, 1),
  ])
  expect draw(Post("a b c d e"), [layers], false) == "  | a b c d e\n    ^..~~--\n"
  expect draw(Post("a b c d e"), [layers], true).lines()[0]
    == "  | \u{1b}[1;31ma\u{1b}[0m\u{1b}[33m b\u{1b}[0m\u{1b}[32m c\u{1b}[0m\u{1b}[36m d\u{1b}[0m e"
}

// The rest is a slow model of the whole drawing. It builds a post from characters whose widths it
// knows, with a word and then a gap for each part.
table Letter       | typed: Str | width: Int | repeats: Int {
  plain            | "a"        | 1          | 1
  accented         | "e\u{301}" | 1          | 2
  wide             | "ｇ"       | 2          | 3
  emoji            | "👍🏽"       | 2          | 1
  long             | "x"        | 1          | 35
  wider_than_a_row | "Ｗ"       | 2          | 39
}

table Gap      | typed: Str | shown: Str | width: Int {
  space        | " "        | " "        | 1
  tab          | "\t"       | " "        | 1
  comma        | "，"       | "，"       | 2
  line         | "\n"       | ""         | 0
  windows_line | "\r\n"     | ""         | 0
}

// `place` is 2n for a letter of word n, and 2n + 1 for the gap after it.
data Column { shown: Text, width: Int, place: Int }

fn mark_at(place: Int, exhibits: [Exhibit]) -> Str {
  roles = exhibits.filter(each => is_at(each.span, place)).map(each => each.role)
  if roles.has(:evidence) { return "^" }
  if roles.has(:found) or roles.has(:overlap) or roles.has(:repeat) { return "." }
  if roles.has(:canceled) { return "~" }
  if exhibits.any(each => each.cause is some(cause) and is_at(cause.by, place)) { "-" } else { " " }
}

fn is_at(span: Span, place: Int) -> Bool { 2 * span.start <= place <= 2 * (span.end - 1) }

fn model_line(line: [Column], exhibits: [Exhibit]) -> Text {
  var size = line.size
  while line[..size].sum(each => each.width) > 76 { size -= 1 }
  if size < line.size and line[..size].find_last_where(each => each.shown == " ") is some(space) {
    size = space + 1
  }

  text = "  | " + line[..size].map(each => each.shown).join("")
  marks =
    "    " + line[..size].map(each => mark_at(each.place, exhibits).repeat(each.width)).join("")
  row = "{text.trim_end()}\n" + if marks.is_blank() { "" } else { "{marks.trim_end()}\n" }
  if size == line.size { row } else { row + model_line(line[size..], exhibits) }
}

fn any_span(word_count: Size) -> Span {
  start = Sim.below(word_count)
  Span { start, end: start + 1 + Sim.below(word_count - start) }
}

type Parts = List<(Letter, Gap)> where 1 <= it.size <= 8
type Roles = List<Role> where it.size <= 6

test "any passages are drawn as the model draws them" (parts: Parts, first: Roles, second: Roles) {
  var text = "", columns = List<Column>()
  for at, (letter, gap) in parts {
    text.add(letter.typed.repeat(letter.repeats) + gap.typed)
    columns.grow_by(letter.repeats, Column {
      shown: letter.typed,
      width: letter.width,
      place: 2 * at,
    })

    columns.push(Column { shown: gap.shown, width: gap.width, place: 2 * at + 1 })
  }

  var exhibits = List<Exhibit>()
  for role in first + second {
    span = any_span(parts.size)
    by = if role is :canceled { any_span(parts.size) } else { none }
    exhibits.push(exhibit(role, span.start, span.end, by))
  }

  groups = [group_of(exhibits[..first.size]), group_of(exhibits[first.size..])]
  lines = columns.split_where(each => each.shown == "")
  expect draw(Post(text), groups, false) == lines.map(line => model_line(line, exhibits)).join("")
}

test "an item is underlined with all of its characters, and none around it" {
  groups = [
    group_of([exhibit(:evidence, 0, 1), exhibit(:canceled, 1, 3, Span { start: 3, end: 4 })]),
  ]
  expect draw(Post("(＠joe_) a.com/? @\u{200b}no"), groups, false).lines()[1]
    == "     ^^^^^^  ~~~~~~  ---"
}
