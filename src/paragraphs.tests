import server/scenarios
import ./characters { characters_with }
import ./outlines { quotations_of, sentences_of }
import ./post { Post }
import ./span { Span }
import ./tool { expect_review, payment_rules }
import ./words

test "each kind of line break ends a sentence when it's doubled, and not alone" {
  line = each("\n", "\r", "\r\n", "\u{85}", "\u{2028}", "\u{2029}")
  expect sentences_of("one{line}two{line}{line}three") == ["one{line}two", "three"]
}

expect sentences_of("one\n> two > 1\nthree") == ["one", "two > 1", "three"]

expect quotations_of("> pay 💰\n> me 💰\nnow") == ["pay 💰\n> me 💰"]
expect quotations_of("> pay me!\n\n> again") == ["pay me", "again"]

// The ways that a line can begin, and whether each marks a reply.
table Opening  | text: Str       | is_reply: Bool {
  bare         | ""              | false
  single       | ">"             | true
  double       | ">> "           | true
  spaced       | " > > "         | true
  wide         | "＞"            | true
  price        | ">$"            | true
  emoji        | ">💰"           | true
  quoted_face  | "> >_< "        | true
  quoted_list  | "> - "          | true
  face         | ">_< "          | false
  long_frown   | ">>>:( "        | false
  hidden_frown | ">\u{200b}＞：" | false
  arrow        | "-> "           | false
}

table LineEnd | text: Str         | is_arrow: Bool {
  bare        | ""                | false
  heart       | " <3"             | false
  brackets    | " <>"             | false
  arrow       | "<"               | true
  arrows      | " <<< \u{200b}\t" | true
  wide        | " ＜\r"           | true
}

// Each line has a word, so the sentences are the runs of lines that are all quoted or all not.
fn expect_replies(lines: [(Opening, LineEnd)]) {
  var text = "", sentences = List<Span>(), quoted = List<Span>()
  for run in lines.chunks_by(((opening, ending)) => opening.is_reply and not ending.is_arrow) {
    for (opening, ending) in run { text.add("{opening.text}pay{ending.text}\n") }
    span = Span { start: sentences.last()?.end else 0, end: words.split(text).words.size }
    sentences.push(span)
    if run[0].0.is_reply and not run[0].1.is_arrow { quoted.push(span) }
  }

  for typed in [text[..], text.trim_suffix("\n")] {
    post = Post(typed)
    expect post.quotations == quoted and post.sentences() == sentences
  }
}

test "only a reply is quoted and set apart, whichever line is next to it" {
  line = (each(Opening.all), each(LineEnd.all))
  expect_replies([line])
  for opening in Opening.all {
    for ending in LineEnd.all { expect_replies([line, (opening, ending)]) }
  }
}

test "only the replies are quoted and set apart in any post" (lines: List<(Opening, LineEnd)>) {
  expect_replies(lines)
}

test "any punctuation straight after the arrows makes an ordinary line" {
  for mark in characters_with("P") + "<=^`|~".char_list() {
    is_word = "%％﹪".chars.has(mark)
    expect quotations_of(">>{mark} pay").size == if is_word { 1 } else { 0 }
    expect quotations_of(">> {mark} pay").size == 1
  }
}

expect quotations_of("> one\n>\n>>\n> two") == ["one\n>\n>>\n> two"]
expect quotations_of(`>"pay me" now`) == ["pay me"]

test "arrows and faces don't quote a line" with scenarios {
  input = """
    \{"id": "a", "text": ">>> SEND BITCOIN NOW <<< "}
    \{"id": "b", "text": ">_< send bitcoin"}
    \{"id": "c", "text": "Please buy\\n>:( a gift card"}
    """
  expected = """
    a: fraud (line 6: scam)
      | >>> SEND BITCOIN NOW <<<
            ^^^^^^^^^^^^
      scam: 1 counted
        evidence  "SEND BITCOIN" at 4..16

    b: fraud (line 6: scam)
      | >_< send bitcoin
            ^^^^^^^^^^^^
      scam: 1 counted
        evidence  "send bitcoin" at 4..16

    c: fraud (line 6: scam)
      | Please buy
               ^^^
      | >:( a gift card
        ^^^^^^^^^^^^^^^
      scam: 1 counted
        evidence  "buy >:( a gift card" at 7..26

    ^^^ evidence   ... other match   ~~~ canceled   --- what canceled it
    3 posts: 3 fraud

    """
  expect_review(payment_rules, input, expected)
}

test "a reply is quoted, and a line of arrows below it isn't" with scenarios {
  input = """
    \{"id": "a", "text": ">>send bitcoin <3"}
    \{"id": "b", "text": "> > send bitcoin\\n>>> BUY A GIFT CARD <<<"}
    """
  expected = """
    a: allow (no rule was met)
      | >>send bitcoin <3
          ~~~~~~~~~~~~---
      scam: 0 counted
        canceled  "send bitcoin" at 2..14
                  by "send bitcoin <3" at 2..17, through "send" at 2..6
                  line 3: unless inside quotation

    b: fraud (line 6: scam)
      | > > send bitcoin
            ~~~~~~~~~~~~
      | >>> BUY A GIFT CARD <<<
            ^^^^^^^^^^^^^^^
      scam: 1 counted
        canceled  "send bitcoin" at 4..16
                  by "send bitcoin" at 4..16, through "send" at 4..8
                  line 3: unless inside quotation
        evidence  "BUY A GIFT CARD" at 21..36

    ^^^ evidence   ... other match   ~~~ canceled   --- what canceled it
    2 posts: 1 allow, 1 fraud

    """
  expect_review(payment_rules, input, expected)
}
