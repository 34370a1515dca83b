import server/scenarios
import ./characters { characters_with }
import ./outlines { sentences_of }
import ./post { Post }
import ./tool { expect_explanation }

expect sentences_of("").is_empty() and sentences_of("?! ...").is_empty()
expect sentences_of("Never. Send it!Now? ok") == ["Never", "Send it", "Now", "ok"]
expect sentences_of("Pay 3.50 at a.example. Go") == ["Pay 3.50 at a.example", "Go"]
expect sentences_of("Ask Dr. Lee, e.g. today. Go") == ["Ask Dr. Lee, e.g. today", "Go"]
expect sentences_of("one\r\ntwo\n \nthree") == ["one\r\ntwo", "three"]
expect sentences_of("> one\n> two\nthree") == ["one\n> two", "three"]
expect sentences_of("不要。请汇款") == ["不要", "请汇款"]

expect sentences_of("Wait 5 ㎳. Pay") == ["Wait 5 ㎳", "Pay"]
expect sentences_of("Never‽ Pay") == ["Never", "Pay"]
expect sentences_of("አትላክ። ገንዘብ ላክ") == ["አትላክ", "ገንዘብ ላክ"]
expect sentences_of("Never vitamins E, G. Pay") == ["Never vitamins E, G", "Pay"]

test "each mark that ends a sentence does, after a word or a gap" {
  for mark in ".!?…‼⁇⁈⁉。｡．﹒！﹗？﹖؟۔।॥".chars {
    expect sentences_of("Never{mark} Pay {mark} 请{mark}汇") == ["Never", "Pay", "请", "汇"]
  }
}

test "of all of Unicode's punctuation, its sentence endings and the ellipsis end one" {
  endings = Set.of(characters_with("Sentence_Terminal") + ['…', '︙'])
  for mark in characters_with("P") {
    expect sentences_of("Never{mark} Pay").size == if endings.has(mark) { 2 } else { 1 }
  }
}

test "two letters are only an abbreviation with a period between them" {
  (first, second) = each(("e", "g"), ("I", "E"))
  for mark in characters_with("P Z") {
    post = Post("{first}{mark}{second}. Pay")
    expect post.begins_sentence(post.words.size - 1) == not ".．﹒․".chars.has(mark)
  }
}

test "no other punctuation ends a sentence" {
  for mark in ",;:-—()[]/*&#¡¿·、，；：،؛".chars {
    expect sentences_of("Never{mark} Pay") == ["Never{mark} Pay"]
  }
}

test "only a period is passed over before a letter or a digit" {
  for mark in ".．﹒".chars { expect sentences_of("3{mark}50 a{mark}b").size == 1 }
  for mark in "!?…。؟।".chars { expect sentences_of("3{mark}50 a{mark}b").size == 3 }
}

test "an abbreviation's own period doesn't end a sentence, but a later one does" {
  short = each("Mr", "MRS", "Ms", "dr", "Prof", "vs", "e.g", "I.E")
  expect sentences_of("Ask {short}. Lee") == ["Ask {short}. Lee"]
  expect sentences_of("Ask {short} . Lee") == ["Ask {short}", "Lee"]
  expect sentences_of("Ask x{short}. Lee") == ["Ask x{short}", "Lee"]
}

test "no sentence ends inside an item, and one can end just after it" {
  link = each("a.com/b?c", "a.com/?/", "a.com/b./", "a.com/../c", "http://a？b", "www.a.-b.c")
  expect sentences_of("Never {link} pay") == ["Never {link} pay"]
  for mark in [".", "?", "!"] {
    expect sentences_of("Never {link}{mark} Pay") == ["Never {link}", "Pay"]
    expect sentences_of("Never{mark} {link} pay") == ["Never", "{link} pay"]
  }
}

expect sentences_of("Ring 1.(555).010.4567. Go") == ["Ring 1.(555).010.4567", "Go"]
expect sentences_of("Never a.test?b") == ["Never a.test", "b"]

test "a sentence runs through abbreviations and decimals" with scenarios {
  source = """
    let ask = sentence containing "send" containing "cash"
    let card = "gift card" overlapping "card number"
    queue fraud when ask
    otherwise allow
    """
  text = "Ask Dr. Lee, e.g. today. Send 3.50 in cash! Gift card number?"
  expected = """
    fraud (line 3: ask)
      | Ask Dr. Lee, e.g. today. Send 3.50 in cash! Gift card number?
                                 ^^^^^^^^^^^^^^^^^
      sentence: 3 counted
        found     "Ask Dr. Lee, e.g. today" at 0..23
        found     "Send 3.50 in cash" at 25..42
        found     "Gift card number" at 44..60
      quotation: 0 counted
      ask: 1 counted
        evidence  "Send 3.50 in cash" at 25..42
      card: 1 counted
        found     "Gift card" at 44..53

    """
  expect_explanation(source, text, expected)
}
