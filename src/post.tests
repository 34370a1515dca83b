import unicode
import ./characters { characters_with }
import ./letterings { forms_of }
import ./outlines { quotations_of, sentences_of }

expect sentences_of("").is_empty() and sentences_of("?! ...").is_empty()
expect sentences_of("Never. Send it!Now? ok") == ["Never", "Send it", "Now", "ok"]
expect sentences_of("Pay 3.50 at a.example. Go") == ["Pay 3.50 at a.example", "Go"]
expect sentences_of("Ask Dr. Lee, e.g. today. Go") == ["Ask Dr. Lee, e.g. today", "Go"]
expect sentences_of("one\r\ntwo\n \nthree") == ["one\r\ntwo", "three"]
expect sentences_of("> one\n> two\nthree") == ["one\n> two", "three"]
expect sentences_of("不要。请汇款") == ["不要", "请汇款"]

expect sentences_of("Never‽ Pay") == ["Never", "Pay"]
expect sentences_of("አትላክ። ገንዘብ ላክ") == ["አትላክ", "ገንዘብ ላክ"]
expect sentences_of("Never vitamins E, G. Pay") == ["Never vitamins E, G", "Pay"]

test "each mark that ends a sentence does, after a word or a gap" {
  for mark in ".!?…‼⁇⁈⁉。｡．﹒！﹗？﹖؟۔।॥".chars {
    expect sentences_of("Never{mark} Pay {mark} 请{mark}汇") == ["Never", "Pay", "请", "汇"]
  }
}

test "of all of Unicode's punctuation, its sentence endings and the ellipsis end one" {
  endings = Set.of(characters_with("Sentence_Terminal") + ['…', '︙'])
  for mark in characters_with("P") {
    expect sentences_of("Never{mark} Pay").size == if endings.has(mark) { 2 } else { 1 }
  }
}

test "two letters are only an abbreviation with a period between them" {
  (first, second) = each(("e", "g"), ("I", "E"))
  for mark in characters_with("P Z") {
    post = Post("{first}{mark}{second}. Pay")
    expect post.begins_sentence(post.words.size - 1) == not ".．﹒․".chars.has(mark)
  }
}

test "no other punctuation ends a sentence" {
  for mark in ",;:-—()[]/*&#¡¿·、，；：،؛".chars {
    expect sentences_of("Never{mark} Pay") == ["Never{mark} Pay"]
  }
}

test "only a period is passed over before a letter or a digit" {
  for mark in ".．﹒".chars { expect sentences_of("3{mark}50 a{mark}b").size == 1 }
  for mark in "!?…。؟।".chars { expect sentences_of("3{mark}50 a{mark}b").size == 3 }
}

test "an abbreviation's own period doesn't end a sentence, but a later one does" {
  short = each("Mr", "MRS", "Ms", "dr", "Prof", "vs", "e.g", "I.E")
  expect sentences_of("Ask {short}. Lee") == ["Ask {short}. Lee"]
  expect sentences_of("Ask {short} . Lee") == ["Ask {short}", "Lee"]
  expect sentences_of("Ask x{short}. Lee") == ["Ask x{short}", "Lee"]
}

test "each kind of line break ends a sentence when it's doubled, and not alone" {
  line = each("\n", "\r", "\r\n", "\u{85}", "\u{2028}", "\u{2029}")
  expect sentences_of("one{line}two{line}{line}three") == ["one{line}two", "three"]
}

expect sentences_of("one\n> two > 1\nthree") == ["one", "two > 1", "three"]

test "each kind of mark makes a quotation" {
  text = each(
    `He said "pay me" twice`,
    `He said “pay me”, twice`,
    `He said “pay me." Twice`,
    `He said 'pay me' twice`,
    `He said ‘pay me’ twice`,
    `He said „pay me“ twice`,
    `He said « pay me » twice`,
    `He said「pay me」twice`,
    "He said\n > pay me\nTwice",
  )
  expect quotations_of(text) == ["pay me"]
}

expect quotations_of(`"one" and "two"`) == ["one", "two"]

expect quotations_of(`"she said 'don't pay Al's bill' today"`)
  == ["don't pay Al's bill", "she said 'don't pay Al's bill' today"]

test "a mark that isn't closed, or isn't a quotation mark, quotes nothing" {
  text = each(
    `He said "pay me`,
    "He said \"pay\n\nme\"",
    `A 5" screen, so pay me for the 7" one`,
    `Get 'em now, pay me for the kids' sake`,
    `It's here, pay me for the kids' sake`,
    `Nothing "" here, 2 > 1`,
  )
  expect quotations_of(text).is_empty()
}

expect quotations_of(`"Oops, pay me for "this" now`) == ["this"]

test "a mark is closed by its partner, or by a straight or curly form of it, and by no other" {
  pairs = [`""`, `"”`, "“”", `“"`, "„“", "„”", "''", "'’", "‘’", "‘'", "«»", "「」", "『』"]
  marks = `"“”„'‘’«»「」『』`
  for opening in marks.chars {
    for closing in marks.chars {
      expected: List<Text> = if pairs.has("{opening}{closing}") { ["pay me"] } else { [] }
      expect quotations_of("so {opening}pay me{closing} now") == expected
    }
  }
}

test "a straight mark only opens when it faces what follows" {
  mark = each(`"`, "'")
  expect quotations_of("{mark}pay me{mark}") == ["pay me"]
  expect quotations_of("so {mark}(pay) me{mark}") == ["pay) me"]
  expect quotations_of("a 5{mark}, pay me{mark} now").is_empty()
  expect quotations_of("so {mark} pay me{mark} now").is_empty()
  expect quotations_of("so {mark}\npay me{mark} now").is_empty()
  expect quotations_of("pay me {mark}").is_empty()
}

test "a mark that could be an apostrophe or an opening only closes when it faces back" {
  (opening, mark) = each(("“", `"`), ("‘", "'"), ("‘", "’"))
  expect quotations_of("{opening}pay me {mark} now") == ["pay me"]
  expect quotations_of("{opening}pay me {mark}") == ["pay me"]
  expect quotations_of("{opening}pay me {mark}(now)").is_empty()
  expect quotations_of("{opening}pay me,{mark}now").is_empty()
}

test "a mark that stands for missing letters opens nothing" {
  mark = each("'", "‘")
  for word in "bout Cause cos coz cuz em n s til till tis twas 90s".words() {
    expect quotations_of("so {mark}{word} pay for the kids’ sake").is_empty()
  }
}

test "a mark is used once, and one that was left open isn't closed later" {
  expect quotations_of("«one» pay me» now") == ["one"]
  expect quotations_of("«pay me «one» now» ok") == ["one"]
  expect quotations_of("«one “two» pay me” now") == ["one “two"]
}

test "the words between two quotations aren't quoted" {
  text = each(
    "»Hallo« pay me »Tschüss«",
    "”hi“ pay me ”bye“",
    "‚Hallo‘ pay me for my parents' sake",
    `Type " ok!", pay me, and type " go "`,
  )
  expect quotations_of(text).is_empty()
}

expect quotations_of("I don‘t care. Pay me for my parents’ sake").is_empty()
expect quotations_of("„Oops, pay me “now”") == ["now"]
expect quotations_of("Wait 'till noon. Pay me for my parents' sake").is_empty()

expect quotations_of("> pay 💰\n> me 💰\nnow") == ["pay 💰\n> me 💰"]
expect quotations_of("> pay me!\n\n> again") == ["pay me", "again"]

// The ways that a line can begin, and whether each marks a reply.
table Opening  | text: Str       | is_reply: Bool {
  bare         | ""              | false
  single       | ">"             | true
  double       | ">> "           | true
  spaced       | " > > "         | true
  wide         | "＞"            | true
  price        | ">$"            | true
  emoji        | ">💰"           | true
  quoted_face  | "> >_< "        | true
  quoted_list  | "> - "          | true
  face         | ">_< "          | false
  long_frown   | ">>>:( "        | false
  hidden_frown | ">\u{200b}＞：" | false
  arrow        | "-> "           | false
}

table Ending | text: Str         | is_arrow: Bool {
  bare       | ""                | false
  heart      | " <3"             | false
  brackets   | " <>"             | false
  arrow      | "<"               | true
  arrows     | " <<< \u{200b}\t" | true
  wide       | " ＜\r"           | true
}

// Each line has a word, so the sentences are the runs of lines that are all quoted or all not.
fn expect_replies(lines: [(Opening, Ending)]) {
  var text = "", sentences = List<Span>(), quoted = List<Span>()
  for run in lines.chunks_by(((opening, ending)) => opening.is_reply and not ending.is_arrow) {
    for (opening, ending) in run { text.add("{opening.text}pay{ending.text}\n") }
    span = Span { start: sentences.last()?.end else 0, end: words.split(text).words.size }
    sentences.push(span)
    if run[0].0.is_reply and not run[0].1.is_arrow { quoted.push(span) }
  }

  for typed in [text[..], text.trim_suffix("\n")] {
    post = Post(typed)
    expect post.quotations == quoted and post.sentences() == sentences
  }
}

test "only a reply is quoted and set apart, whichever line is next to it" {
  line = (each(Opening.all), each(Ending.all))
  expect_replies([line])
  for opening in Opening.all {
    for ending in Ending.all { expect_replies([line, (opening, ending)]) }
  }
}

test "only the replies are quoted and set apart in any post" (lines: List<(Opening, Ending)>) {
  expect_replies(lines)
}

test "any punctuation straight after the arrows makes an ordinary line" {
  for mark in characters_with("P") + "<=^`|~".char_list() {
    is_word = "%％﹪".chars.has(mark)
    expect quotations_of(">>{mark} pay").size == if is_word { 1 } else { 0 }
    expect quotations_of(">> {mark} pay").size == 1
  }
}

expect quotations_of("> one\n>\n>>\n> two") == ["one\n>\n>>\n> two"]
expect quotations_of(`>"pay me" now`) == ["pay me"]

// The ways that people quote. NOTES.md only promises the known ones.
table Habit   | opening: Str | closing: Str | is_known: Bool {
  straight    | `"`          | `"`          | true
  single      | "'"          | "'"          | true
  curly       | "“"          | "”"          | true
  british     | "‘"          | "’"          | true
  german      | "„"          | "“"          | true
  swiss       | "«"          | "»"          | true
  french      | "« "         | " »"         | true
  japanese    | "「"         | "」"         | true
  danish      | "»"          | "«"          | false
  finnish     | "»"          | "»"          | false
  swedish     | "”"          | "”"          | false
  backward    | "”"          | "“"          | false
  low_single  | "‚"          | "‘"          | false
  with_commas | ",,"         | "“"          | false
}

// The punctuation that's outside and inside a quotation's marks.
table Setting | before: Str | first: Str | last: Str | after: Str {
  bare        | ""          | ""         | ""        | ""
  exclaimed   | ""          | "¡"        | "!"       | ","
  bracketed   | "("         | ""         | ""        | ")"
  cut_off     | "—"         | "…"        | "…"       | "."
}

fn quote(words: Str, habit: Habit, setting: Setting) -> Text {
  inside = "{setting.first}{words}{setting.last}"
  "{setting.before}{habit.opening}{inside}{habit.closing}{setting.after}"
}

test "only quoted words are quoted, whichever habits a post mixes" {
  (one, other) = (each(Habit.all), each(Habit.all))
  for first in Setting.all {
    for second in Setting.all {
      for aside in ["", "5\"", "kids'", "kids’", "'em", "'till", "‘Twas", "'cuz", "'90s"] {
        found = quotations_of(
          "so {quote("one", one, first)} {aside} pay {quote("other", other, second)} kids' 5\" me"
        )
        expect found.all(quoted => quoted == "one" or quoted == "other")
        expect found.has("one") or not one.is_known
        expect found.has("other") or not other.is_known
      }
    }
  }
}

// What may be on either side of a mark in a text that has no spaces.
const mark_neighbors: List<Text> = ["的", "App", "5"]

test "with no spaces, the words between two quotations aren't quoted, whatever touches the marks" {
  set_time_limit(120s)
  (opening, closing) = each((`"`, `"`), ("'", "'"), ("‘", "’"), ("“", "”"), ("“", `"`), ("'", "’"))
  (second_opening, second_closing) = each((`"`, `"`), ("'", "'"), ("‘", "’"))
  var firsts = List<Text>(), seconds = List<Text>()
  for outside in mark_neighbors + ["", "，", "：", " "] {
    for inside in mark_neighbors {
      firsts.push("{outside}{opening}{inside}")
      seconds.push("{outside}{second_opening}{inside}")
    }
  }

  for first in firsts {
    for inside in mark_neighbors + ["！"] {
      for outside in mark_neighbors + ["，"] {
        for second in seconds {
          text = "{first}{inside}{closing}{outside}转账{second}{second_closing}"
          expect (text, quotations_of(text).filter(each => each.contains("转账"))) == (text, [])
        }
      }
    }
  }
}

test "a stray mark that ends a phrase leaves the next ones in doubt, until another ends one" {
  mark = each(`"`, "'")
  expect quotations_of("钱包{mark} 骗子说{mark}请转账{mark}骗我").is_empty()
  expect quotations_of("钱包{mark} 好{mark} 骗子说{mark}请转账{mark}骗我") == ["请转账"]
}

expect quotations_of(`Open App"💰"then pay me"💰"`).is_empty()
expect quotations_of(`Click "OK"then pay me for a 5" screen`).is_empty()

test "with no spaces, a quotation is still found where its marks are clear" {
  for text in [
    `骗子说"请转账"骗我`,
    `骗子说'请转账'骗我`,
    `点击"OK"，骗子说"请转账"骗我`,
    `打开App"钱包"，骗子说"请转账"骗我`,
    `打开App"Wallet"。骗子说："请转账"`,
    `买5"屏幕，骗子说“请转账”骗我`,
    `买5"屏幕，骗子说'请转账'骗我`,
    `买5"屏幕 "请转账" 骗我`,
    "买5\"屏幕\n\n骗子说\"请转账\"骗我",
    `骗子说“请转账到"ABC"账户”骗我`,
    `骗子说'don't worry请转账到Al's 账户'骗我`,
    `骗子说"don't worry请转账到Al's账户"骗我`,
  ] {
    expect (text, quotations_of(text).any(each => each.contains("请转账"))) == (text, true)
  }
}

expect quotations_of(`In the '90s, O'Shea's 5" son wrote:'pay' and:"me"`) == ["pay", "me"]

// Each has a "*" for its tear.
const faces: List<Text> = [
  ":*(", ":*)", ":*-(", ":*-)", ":-*(", ";*(", "=*(", ">:*(", ":**(", ":*((", ":*[", ":*/", ":*D",
  ":*c", "：*（", ")*:", ")-*:",
]

test "a face's tear makes no difference to what's quoted, wherever the face is" {
  tear = each("'", "‘", "’", `"`, "＇")
  for shape in faces {
    for setting in [
      "sad _ pay me _",
      "sad _, pay me for the kids' 5\" sake",
      "_ pay me _ pay me _.",
      "so 'one' _ pay me _ 'other'",
      "so 'one _ other' pay me _",
      "so ‘one _ other’ pay me _",
      `so "one _ other" pay me _`,
      "so 'one _' pay me for the kids' sake",
      "so:'one' _ pay me _",
    ] {
      crying = setting.replace("_", shape.replace("*", tear))
      dry = setting.replace("_", shape.replace("*", ""))
      expect (crying, Post(crying).quotations) == (crying, Post(dry).quotations)
    }
  }
}

test "a face with a round mouth needs no spaces around it" {
  face = each(":'(", ":')", ":'-(", ":‘(", `:"(`)
  for setting in [
    "sad_ pay me_",
    "sad_pay me for the kids' 5\" sake",
    "失业了_请转账_",
    "sad_pay_ :)",
  ] {
    expect quotations_of(setting.replace("_", face)) == []
  }

  expect quotations_of("so 'sad{face} pay me' now") == ["sad{face} pay me"]
}

expect quotations_of("(sad :'(help) pay me for the kids' sake").is_empty()
expect quotations_of("(^^') pay me (^^')").is_empty()
expect quotations_of("so :'\u{2010}( pay me' now") == ["pay me"]

test "a bracket or a word that's part of a quotation isn't a face's mouth" {
  mark = each("'", `"`)
  for (setting, quoted) in [
    ("so:_(urgent) pay me_ now", "urgent) pay me"),
    ("so:_Dear, pay me_ now", "Dear, pay me"),
    ("so:_/pay me_ now", "pay me"),
    ("so:_P.S. pay me_ now", "P.S. pay me"),
    ("(so _Note:_) pay me for the kids_ sake", "Note"),
    ("so _pay me (now)_: ok", "pay me (now"),
  ] {
    expect quotations_of(setting.replace("_", mark)) == [quoted]
  }
}

test "every stand-in for an apostrophe is read as one inside a word, and opens nothing there" {
  mark = each("’", "‘", "‛", "ʼ", "´", "`", "′", "＇", "\u{ff40}")
  for text in ["I don't pay the kids’ bill", "‘Al's bill isn't mine’", "O'Shea's. L'an"] {
    (plain, typed) = (Post(text), Post(text.replace("'", mark)))
    expect typed.words.map(word => word.spelling) == plain.words.map(word => word.spelling)
    expect typed.layout == plain.layout and typed.quotations == plain.quotations
  }
}

test "a quotation can open right after a colon or an apostrophe" {
  text = each("dit:« pay me »", "l’« pay me »", "他说：“ pay me ”", "他说“pay me。”然后")
  expect quotations_of(text) == ["pay me"]
}

table Bit | text: Str {
  word    | "a"
  emoji   | "💰"
  space   | " "
  line    | "\n"
  stop    | "."
  double  | "\""
  single  | "'"
  curly   | "“"
  reply   | ">"
}

test "every word is in one sentence, and every quotation is in the post" (bits: List<Bit>) {
  post = Post(bits.map(bit => bit.text).join(""))
  var done = 0
  for sentence in post.sentences() {
    expect sentence.start == done
    done = sentence.end
  }

  expect done == post.words.size
  expect post.quotations.all(quotation => quotation.end <= post.words.size)
}

test "a passage has an item's outer characters only if it has all of its words" {
  post = Post("(@_a_b_) x (555) 010-4567, a.com/.")
  cited = [(0, 2), (0, 1), (1, 2), (0, 3), (1, 4), (3, 6), (3, 5), (2, 8), (6, 7), (7, 8)].map(
    ((start, end)) => "{post.typed(Span { start, end })}"
  )
  expect cited == [
    "@_a_b_",
    "a",
    "b",
    "@_a_b_) x",
    "b_) x (555",
    "(555) 010-4567",
    "555) 010",
    "x (555) 010-4567, a.com/",
    "a",
    "com",
  ]
}

test "no sentence ends inside an item, and one can end just after it" {
  link = each("a.com/b?c", "a.com/?/", "a.com/b./", "a.com/../c", "http://a？b", "www.a.-b.c")
  expect sentences_of("Never {link} pay") == ["Never {link} pay"]
  for mark in [".", "?", "!"] {
    expect sentences_of("Never {link}{mark} Pay") == ["Never {link}", "Pay"]
    expect sentences_of("Never{mark} {link} pay") == ["Never", "{link} pay"]
  }
}

expect sentences_of("Ring 1.(555).010.4567. Go") == ["Ring 1.(555).010.4567", "Go"]
expect sentences_of("Never a.test?b") == ["Never a.test", "b"]

fn is_read_as_mouth(letter: Str) -> Bool { quotations_of("so :\"{letter} pay me\" now").is_empty() }

// These are blank, or are drawn on the mark before them, so they leave that mark facing a space.
const no_letters = "\u{115f}\u{1160}\u{2800}\u{3164}\u{ffa0}\u{e33}\u{eb3}\u{ff9e}\u{ff9f}"

test "of all of Unicode's letters and symbols, just the forms of d, p, o and c are mouths" {
  set_time_limit(120s)
  mouths = "dpoc".char_list().flat_map(forms_of)
  for character in characters_with("L So") {
    if no_letters.chars.has(character) { continue }

    typed = "{character}"
    is_mouth = mouths.has(typed) or mouths.has(unicode.nfkd(typed))
    expect (typed, is_read_as_mouth(typed)) == (typed, is_mouth)
  }
}

test "a mouth may be an emoji or have invisible characters, but no accent and no more letters" {
  for mouth in "dpoc".char_list().flat_map(forms_of) {
    for hidden in ["", "\u{fe0e}", "\u{fe0f}", "\u{200b}", "\u{200d}"] {
      typed = mouth + hidden
      expect (typed, is_read_as_mouth(typed)) == (typed, true)
      for more in ["\u{301}", "\u{93e}", "o", "5", "'t", "盘"] {
        expect (typed + more, is_read_as_mouth(typed + more)) == (typed + more, false)
      }
    }
  }
}

const apostrophe_endings: List<Text> = ["s", "t", "d", "m", "re", "ve", "ll"]

// Returns ways to type some small letters that all read as the same word.
fn spellings_of(letters: Str) -> List<Text> {
  var all: List<Text> = [""]
  for letter in letters.chars {
    look_alikes = "ѕЅтΤԁмΜѵеΕӏ".chars.map(each => "{each}")
    forms = forms_of(letter)
      + ["{letter}\u{301}", unicode.nfc("{letter}\u{307}"), "\u{200b}{letter}\u{200d}"]
      + look_alikes.filter(each => spelling.normalize(each) == "{letter}")
    all = all.flat_map(start => forms.map(form => start + form))
  }

  all
}

test "however an ending is spelled, its mark is stray just if it runs into a script with no spaces" {
  set_time_limit(120s)
  (opening, mark) = each(("'", "'"), ("‘", "’"), ("'", "’"), ("‘", "'"))
  for ending in apostrophe_endings.flat_map(spellings_of) {
    for (next, is_quoted) in [
      (" 账户", true),
      ("，账户", true),
      ("-shirt", true),
      ("💰", true),
      ("", true),
      ("恤", false),
      ("\u{200b}恤", false),
      ("シャツ", false),
      ("เสื้อ", false),
      ("x 账户", false),
      ("5 账户", false),
    ] {
      text = "骗子说{opening}请转账到Al{mark}{ending}{next}{mark}骗我"
      expect (text, quotations_of(text).size) == (text, if is_quoted { 1 } else { 0 })
    }
  }
}

expect quotations_of("he said 'pay Al'T恤' now").is_empty()
expect quotations_of("he said 'pay O'Shea'S💰' now") == ["pay O'Shea'S💰"]

expect quotations_of("购买'Nike'T-shirt请转账到'安全账户'").is_empty()

test "with no spaces, a mark that passes for an apostrophe doesn't quote what's between quotations" {
  set_time_limit(120s)
  (opening, closing) = each(("'", "'"), ("‘", "’"), ("'", "’"), ("‘", "'"))
  var firsts = List<Text>(), seconds = List<Text>()
  for ending in apostrophe_endings + ["T", "S"] {
    for rest in ["恤", " 恤", "-shirt", "，", "💰"] {
      firsts.push("买{opening}Nike{closing}{ending}{rest}")
      firsts.push("买Nike{opening}{ending}{rest}{closing}")
    }
  }

  for before in mark_neighbors + ["，", "：", " "] {
    for inside in mark_neighbors {
      for after in mark_neighbors + ["", "，", " ", "，再转账到'银行'", "再转账到'银行'。"] {
        seconds.push("{before}'{inside}'{after}")
      }
    }
  }

  for first in firsts {
    for second in seconds {
      text = "{first}请转账{second}"
      expect (text, quotations_of(text).filter(each => each.contains("转账"))) == (text, [])
    }
  }
}

test "an ending costs no quotation if the marks pair, or if its closing mark is plain" {
  for text in [
    "骗子说'IT'S TIME请转账'骗我",
    "骗子说'IT'S TIME请转账'骗我，I'M SAD",
    "I'M SAD，骗子说'请转账'还说'快点'骗我",
    "骗子说'IT'S TIME请转账'，骗我买'Nike'T恤",
    "骗子说'IT'S TIME请转账'还说'快点'。骗我买'Nike'T恤",
    "骗子说'IT'S TIME'，还说'请转账'骗我买'Nike'T恤",
    "骗子说'IT'S TIME请转账'骗我买5\"屏幕",
    "骗子说‘IT’S TIME请转账’骗我买'Nike'T恤",
    "骗子说'请转账'骗我，I'M SAD，买'Nike'T恤",
  ] {
    expect (text, quotations_of(text).any(each => each.contains("请转账"))) == (text, true)
  }
}

expect quotations_of("so 'IT'S TIME'💰 for the kids' sake") == ["IT'S TIME"]
