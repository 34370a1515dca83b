import ./characters { characters_with }
import ./outlines { quotations_of, sentences_of }

expect sentences_of("").is_empty() and sentences_of("?! ...").is_empty()
expect sentences_of("Never. Send it!Now? ok") == ["Never", "Send it", "Now", "ok"]
expect sentences_of("Pay 3.50 at a.example. Go") == ["Pay 3.50 at a.example", "Go"]
expect sentences_of("Ask Dr. Lee, e.g. today. Go") == ["Ask Dr. Lee, e.g. today", "Go"]
expect sentences_of("one\r\ntwo\n \nthree") == ["one\r\ntwo", "three"]
expect sentences_of("> one\n> two\nthree") == ["one\n> two", "three"]
expect sentences_of("不要。请汇款") == ["不要", "请汇款"]

expect sentences_of("Never‽ Pay") == ["Never", "Pay"]
expect sentences_of("አትላክ። ገንዘብ ላክ") == ["አትላክ", "ገንዘብ ላክ"]
expect sentences_of("Never vitamins E, G. Pay") == ["Never vitamins E, G", "Pay"]

test "each mark that ends a sentence does, after a word or a gap" {
  for mark in ".!?…‼⁇⁈⁉。｡．﹒！﹗？﹖؟۔।॥".chars {
    expect sentences_of("Never{mark} Pay {mark} 请{mark}汇") == ["Never", "Pay", "请", "汇"]
  }
}

test "of all of Unicode's punctuation, its sentence endings and the ellipsis end one" {
  endings = Set.of(characters_with("Sentence_Terminal") + ['…', '︙'])
  for mark in characters_with("P") {
    expect sentences_of("Never{mark} Pay").size == if endings.has(mark) { 2 } else { 1 }
  }
}

test "two letters are only an abbreviation with a period between them" {
  (first, second) = each(("e", "g"), ("I", "E"))
  for mark in characters_with("P Z") {
    post = Post("{first}{mark}{second}. Pay")
    expect post.begins_sentence(post.words.size - 1) == not ".．﹒․".chars.has(mark)
  }
}

test "no other punctuation ends a sentence" {
  for mark in ",;:-—()[]/*&#¡¿·、，；：،؛".chars {
    expect sentences_of("Never{mark} Pay") == ["Never{mark} Pay"]
  }
}

test "only a period is passed over before a letter or a digit" {
  for mark in ".．﹒".chars { expect sentences_of("3{mark}50 a{mark}b").size == 1 }
  for mark in "!?…。؟।".chars { expect sentences_of("3{mark}50 a{mark}b").size == 3 }
}

test "an abbreviation's own period doesn't end a sentence, but a later one does" {
  short = each("Mr", "MRS", "Ms", "dr", "Prof", "vs", "e.g", "I.E")
  expect sentences_of("Ask {short}. Lee") == ["Ask {short}. Lee"]
  expect sentences_of("Ask {short} . Lee") == ["Ask {short}", "Lee"]
  expect sentences_of("Ask x{short}. Lee") == ["Ask x{short}", "Lee"]
}

test "each kind of line break ends a sentence when it's doubled, and not alone" {
  line = each("\n", "\r", "\r\n", "\u{85}", "\u{2028}", "\u{2029}")
  expect sentences_of("one{line}two{line}{line}three") == ["one{line}two", "three"]
}

expect sentences_of("one\n> two > 1\nthree") == ["one", "two > 1", "three"]

expect quotations_of("> pay 💰\n> me 💰\nnow") == ["pay 💰\n> me 💰"]
expect quotations_of("> pay me!\n\n> again") == ["pay me", "again"]

// The ways that a line can begin, and whether each marks a reply.
table Opening  | text: Str       | is_reply: Bool {
  bare         | ""              | false
  single       | ">"             | true
  double       | ">> "           | true
  spaced       | " > > "         | true
  wide         | "＞"            | true
  price        | ">$"            | true
  emoji        | ">💰"           | true
  quoted_face  | "> >_< "        | true
  quoted_list  | "> - "          | true
  face         | ">_< "          | false
  long_frown   | ">>>:( "        | false
  hidden_frown | ">\u{200b}＞：" | false
  arrow        | "-> "           | false
}

table Ending | text: Str         | is_arrow: Bool {
  bare       | ""                | false
  heart      | " <3"             | false
  brackets   | " <>"             | false
  arrow      | "<"               | true
  arrows     | " <<< \u{200b}\t" | true
  wide       | " ＜\r"           | true
}

// Each line has a word, so the sentences are the runs of lines that are all quoted or all not.
fn expect_replies(lines: [(Opening, Ending)]) {
  var text = "", sentences = List<Span>(), quoted = List<Span>()
  for run in lines.chunks_by(((opening, ending)) => opening.is_reply and not ending.is_arrow) {
    for (opening, ending) in run { text.add("{opening.text}pay{ending.text}\n") }
    span = Span { start: sentences.last()?.end else 0, end: words.split(text).words.size }
    sentences.push(span)
    if run[0].0.is_reply and not run[0].1.is_arrow { quoted.push(span) }
  }

  for typed in [text[..], text.trim_suffix("\n")] {
    post = Post(typed)
    expect post.quotations == quoted and post.sentences() == sentences
  }
}

test "only a reply is quoted and set apart, whichever line is next to it" {
  line = (each(Opening.all), each(Ending.all))
  expect_replies([line])
  for opening in Opening.all {
    for ending in Ending.all { expect_replies([line, (opening, ending)]) }
  }
}

test "only the replies are quoted and set apart in any post" (lines: List<(Opening, Ending)>) {
  expect_replies(lines)
}

test "any punctuation straight after the arrows makes an ordinary line" {
  for mark in characters_with("P") + "<=^`|~".char_list() {
    is_word = "%％﹪".chars.has(mark)
    expect quotations_of(">>{mark} pay").size == if is_word { 1 } else { 0 }
    expect quotations_of(">> {mark} pay").size == 1
  }
}

expect quotations_of("> one\n>\n>>\n> two") == ["one\n>\n>>\n> two"]
expect quotations_of(`>"pay me" now`) == ["pay me"]

table Bit | text: Str {
  word    | "a"
  emoji   | "💰"
  space   | " "
  line    | "\n"
  stop    | "."
  double  | "\""
  single  | "'"
  curly   | "“"
  reply   | ">"
}

test "every word is in one sentence, and every quotation is in the post" (bits: List<Bit>) {
  post = Post(bits.map(bit => bit.text).join(""))
  var done = 0
  for sentence in post.sentences() {
    expect sentence.start == done
    done = sentence.end
  }

  expect done == post.words.size
  expect post.quotations.all(quotation => quotation.end <= post.words.size)
}

test "a passage has an item's outer characters only if it has all of its words" {
  post = Post("(@_a_b_) x (555) 010-4567, a.com/.")
  cited = [(0, 2), (0, 1), (1, 2), (0, 3), (1, 4), (3, 6), (3, 5), (2, 8), (6, 7), (7, 8)].map(
    ((start, end)) => "{post.typed(Span { start, end })}"
  )
  expect cited == [
    "@_a_b_",
    "a",
    "b",
    "@_a_b_) x",
    "b_) x (555",
    "(555) 010-4567",
    "555) 010",
    "x (555) 010-4567, a.com/",
    "a",
    "com",
  ]
}

test "no sentence ends inside an item, and one can end just after it" {
  link = each("a.com/b?c", "a.com/?/", "a.com/b./", "a.com/../c", "http://a？b", "www.a.-b.c")
  expect sentences_of("Never {link} pay") == ["Never {link} pay"]
  for mark in [".", "?", "!"] {
    expect sentences_of("Never {link}{mark} Pay") == ["Never {link}", "Pay"]
    expect sentences_of("Never{mark} {link} pay") == ["Never", "{link} pay"]
  }
}

expect sentences_of("Ring 1.(555).010.4567. Go") == ["Ring 1.(555).010.4567", "Go"]
expect sentences_of("Never a.test?b") == ["Never a.test", "b"]
