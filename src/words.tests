import unicode
import server/scenarios
import ./characters { characters_with }
import ./tool { expect_review, payment_rules }

fn spellings(text: Str) -> Text { split(text).words.map(word => word.spelling).join(" ") }

fn as_typed(text: Str) -> List<Text> {
  split(text).words.map(word => "{text[word.start.byte..word.end.byte]}")
}

expect spellings("") == "" and spellings(" ... \u{200b} ") == ""
expect spellings("Send a GIFT-card, now!") == "send a gift card now"
expect spellings("Don't use PayPal's 'app', O'Shea") == "dont use paypal s app oshea"
expect spellings("ca$h, US$5 or 10%") == "ca$h us $ 5 or 10 %"
expect spellings("p@y @bob at bob@my-bank.example") == "p@y bob at bob my bank example"
expect spellings("pay💰💰now") == "pay 💰 💰 now"
expect spellings("请汇款") == "请 汇 款"
expect spellings("PayPal™ ⓖⓘⓕⓣ\u{3164}card") == "paypal tm gift card"

expect spellings("1+1") == "1 + 1"
expect spellings("a🇧🇹🇨🇦b") == "a 🇧🇹 🇨🇦 b" and spellings("σ ς Σ") == "σ σ σ"

test "signs between letters make one word, unless three dollars are in a row" {
  dollar = each("$", "＄", "﹩", "$\u{200b}")
  var rows: List<Text> = [""]
  for _ in 0..8 {
    rows = rows.flat_map(row => ["$", "@"].map(sign => row + sign))
    for row in rows {
      apart = "send {"$ ".repeat(row.count("$"))}now"
      expected = if row.contains("$$$") { apart } else { "send{row}now" }
      expect spellings("send{row.replace("$", dollar)}now") == expected
    }
  }
}

expect spellings("a$$e$$ment$$$p@$$word") == "a$$e$$ment $ $ $ p@$$word"

test "each kind of apostrophe is dropped, and a final s is split off" {
  mark = each("'", "’", "ʼ")
  expect spellings("don{mark}t PAYPAL{mark}S {mark}o{mark}sa{mark}") == "dont paypal s osa"
}

test "each character is a word in a script that has no spaces" {
  for letter in "汇あアกກកက".chars { expect as_typed("a{letter}{letter}b").size == 4 }
}

test "every character that isn't a letter, a number, a mark or invisible ends a word" {
  set_time_limit(120s)
  for character in characters_with("P S Z Co Cn") {
    is_styled_letter = unicode.nfkd("{character}").size == 1
    is_hidden = unicode.is_default_ignorable(character) or character is '🏻'..='🏿'
    if is_styled_letter or is_hidden or "’‘‛´′".chars.has(character) { continue }

    words = split("a{character}b").words
    if character is '⒜'..='⒵' | '🄐'..='🄩' | '🅐'..='🅩' | '🅰'..='🆉' {
      expect words.size == 1
    } else {
      expect words[0].spelling == "a" and words[words.size - 1].spelling == "b"
    }
  }
}

test "every letter and number that's used in a script with no spaces is a word" {
  letters = Set.of(characters_with("L N"))
  with_spaces = Set.of(characters_with("scx=Latin Grapheme_Extend"))
  for character in characters_with("scx=Han scx=Hira scx=Kana scx=Thai scx=Lao scx=Khmr sc=Mymr") {
    // Two of these are vowels that can't stand alone.
    if not letters.has(character) or with_spaces.has(character) or character is 'ำ' | 'ຳ' {
      continue
    }

    expect as_typed("a{character}5") == ["a", "{character}", "5"]
  }
}

test "no mark changes a word of another script, wherever it's put" {
  word = each("gift", "gіft", "жди", "汇款", "💰")  // The second has a Cyrillic letter.
  for mark in characters_with("Mn Me") {
    if word == "жди" and unicode.script(mark) is :cyrillic { continue }

    marked = word.char_list().map(letter => "{letter}{mark}").join("")
    for text in [marked, "{mark}{word}", "\u{200b}{mark}{word}"] {
      expect spellings(text) == spellings(word)
    }
  }
}

test "a letter keeps its own mark, even with an invisible character between them" {
  (letter, mark) = each(("स", "\u{947}"), ("ก", "\u{e34}"), ("か", "\u{3099}"))
  expect spellings("{letter}\u{200b}{mark}") == letter + mark
}

test "a blank character separates words, and an invisible one doesn't" {
  for blank in "\t\u{a0}\u{3000}\u{3164}\u{ffa0}\u{2800}".chars {
    expect spellings("gift{blank}card") == "gift card"
  }

  for hidden in "\u{0}\u{1b}\u{200d}\u{202e}\u{fff9}\u{fe0f}\u{20dd}".chars {
    expect spellings("gi{hidden}ft") == "gift"
  }
}

test "a word keeps its own accents and inner invisible characters, and nothing around it" {
  expect as_typed("\u{200b}(gi\u{200b}ft)\u{200b} cafe\u{301}!") == ["gi\u{200b}ft", "cafe\u{301}"]
}

// Each of these has a different size once it's normalized.
table Disguise | typed: Str           | plain: Str {
  capitals     | "GIFT"               | "gift"
  ligature     | "oﬃce"               | "office"
  sharp_s      | "Straße"             | "strasse"
  accent       | "cafe\u{301}"        | "cafe"
  hidden       | "c\u{200b}a\u{ad}rd" | "card"
  bold         | "𝐩𝐚𝐲"                | "pay"
  dotted       | "İD"                 | "id"
  emoji        | "👍🏽"                 | "👍"
}

table Gap   | typed: Str {
  space     | " "
  dash      | "—"
  line      | "\r\n"
  invisible | "\u{200b} \u{feff}"
}

test "each word points to the characters that were typed for it" (parts: List<(Gap, Disguise)>) {
  var text = "", expected = List<Word>()
  for (gap, disguise) in parts {
    text.add(gap.typed)
    start = Offset { byte: text.size, character: text.char_count() }
    text.add(disguise.typed)
    end = Offset { byte: text.size, character: text.char_count() }
    expected.push(Word { start, end, spelling: disguise.plain })
  }

  expect split(text).words == expected
}

test "in any text, words are in order, and both of their offsets agree" (text: Text) {
  var done = 0
  for word in split(text).words {
    expect done <= word.start.byte < word.end.byte
    expect text[..word.start.byte].char_count() == word.start.character
    expect text[..word.end.byte].char_count() == word.end.character
    done = word.end.byte
  }
}

test "a row of dollar signs doesn't hide the words beside it" with scenarios {
  input = """
    \{"id": "a", "text": "SEND$$$BITCOIN$$$NOW"}
    \{"id": "b", "text": "send c@$h"}
    \{"id": "c", "text": "send$$$$$bitcoin"}
    \{"id": "d", "text": "$end bitcoin"}
    """
  expected = """
    a: fraud (line 6: scam)
      | SEND$$$BITCOIN$$$NOW
        ^^^^^^^^^^^^^^
      scam: 1 counted
        evidence  "SEND$$$BITCOIN" at 0..14

    b: fraud (line 6: scam)
      | send c@$h
        ^^^^^^^^^
      scam: 1 counted
        evidence  "send c@$h" at 0..9

    c: allow (no rule was met)
      | send$$$$$bitcoin

    d: allow (no rule was met)
      | $end bitcoin

    ^^^ evidence   ... other match   ~~~ canceled   --- what canceled it
    4 posts: 2 fraud, 2 allow

    """
  expect_review(payment_rules, input, expected)
}
