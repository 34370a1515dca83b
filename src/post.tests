fn sentences_of(text: Str) -> List<Text> {
  post = Post(text)
  post.sentences().map(span => "{post.typed(span)}")
}

fn quotations_of(text: Str) -> List<Text> {
  post = Post(text)
  post.quotations.map(span => "{post.typed(span)}")
}

expect sentences_of("").is_empty() and sentences_of("?! ...").is_empty()
expect sentences_of("Never. Send it!Now? ok") == ["Never", "Send it", "Now", "ok"]
expect sentences_of("Pay 3.50 at a.example. Go") == ["Pay 3.50 at a.example", "Go"]
expect sentences_of("Ask Dr. Lee, e.g. today. Go") == ["Ask Dr. Lee, e.g. today", "Go"]
expect sentences_of("one\r\ntwo\n \nthree") == ["one\r\ntwo", "three"]
expect sentences_of("> one\n> two\nthree") == ["one\n> two", "three"]
expect sentences_of("不要。请汇款") == ["不要", "请汇款"]

test "each mark that ends a sentence does, after a word or a gap" {
  for mark in ".!?…‼⁇⁈⁉。｡．﹒！﹗？﹖؟۔।॥".chars {
    expect sentences_of("Never{mark} Pay {mark} 请{mark}汇") == ["Never", "Pay", "请", "汇"]
  }
}

test "no other punctuation ends a sentence" {
  for mark in ",;:-—()[]/*&#¡¿·、，；：،؛".chars {
    expect sentences_of("Never{mark} Pay") == ["Never{mark} Pay"]
  }
}

test "only a period is passed over before a letter or a digit" {
  for mark in ".．﹒".chars { expect sentences_of("3{mark}50 a{mark}b").size == 1 }
  for mark in "!?…。؟।".chars { expect sentences_of("3{mark}50 a{mark}b").size == 3 }
}

test "an abbreviation's own period doesn't end a sentence, but a later one does" {
  short = each("Mr", "MRS", "Ms", "dr", "Prof", "vs", "e.g", "I.E")
  expect sentences_of("Ask {short}. Lee") == ["Ask {short}. Lee"]
  expect sentences_of("Ask {short} . Lee") == ["Ask {short}", "Lee"]
  expect sentences_of("Ask x{short}. Lee") == ["Ask x{short}", "Lee"]
}

test "each kind of line break ends a sentence when it's doubled, and not alone" {
  line = each("\n", "\r", "\r\n", "\u{85}", "\u{2028}", "\u{2029}")
  expect sentences_of("one{line}two{line}{line}three") == ["one{line}two", "three"]
}

expect sentences_of("one\n> two > 1\nthree") == ["one", "two > 1", "three"]

test "each kind of mark makes a quotation" {
  text = each(
    `He said "pay me" twice`,
    `He said “pay me”, twice`,
    `He said “pay me." Twice`,
    `He said 'pay me' twice`,
    `He said ‘pay me’ twice`,
    `He said „pay me“ twice`,
    `He said « pay me » twice`,
    `He said「pay me」twice`,
    "He said\n > pay me\nTwice",
  )
  expect quotations_of(text) == ["pay me"]
}

expect quotations_of(`"one" and "two"`) == ["one", "two"]

expect quotations_of(`"she said 'don't pay Al's bill' today"`)
  == ["don't pay Al's bill", "she said 'don't pay Al's bill' today"]

test "a mark that isn't closed, or isn't a quotation mark, quotes nothing" {
  text = each(
    `He said "pay me`,
    "He said \"pay\n\nme\"",
    `A 5" screen, so pay me for the 7" one`,
    `Get 'em now, pay me for the kids' sake`,
    `It's here, pay me for the kids' sake`,
    `Nothing "" here, 2 > 1`,
  )
  expect quotations_of(text).is_empty()
}

expect quotations_of(`"Oops, pay me for "this" now`) == ["this"]

table Bit | text: Str {
  word    | "a"
  emoji   | "💰"
  space   | " "
  line    | "\n"
  stop    | "."
  double  | "\""
  single  | "'"
  curly   | "“"
  reply   | ">"
}

test "every word is in one sentence, and every quotation is in the post" (bits: List<Bit>) {
  post = Post(bits.map(bit => bit.text).join(""))
  var done = 0
  for sentence in post.sentences() {
    expect sentence.start == done
    done = sentence.end
  }

  expect done == post.words.size
  expect post.quotations.all(quotation => quotation.end <= post.words.size)
}
