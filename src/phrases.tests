fn phrase(text: Str) -> Phrase { Phrase.read(text) else panic("a test's phrase has words") }

fn found(wanted: Str, text: Str) -> List<Text> {
  var book = PhraseBook()
  list = book.add([phrase(wanted)])
  post = Post(text)
  book.find(post)[list].map(span => "{post.typed(span)}")
}

expect Phrase.read("") is none and Phrase.read(" ?! ") is none

test "a phrase is found in any spelling, and is given back as it was typed" {
  expect found("Gift Card", "A ＧＩＦＴ-c@rd, a g1ft\ncaaard or a gi\u{200b}ft cárd!")
    == ["ＧＩＦＴ-c@rd", "g1ft\ncaaard", "gi\u{200b}ft cárd"]
}

expect found("gift card", "regift card, gift cards, gift").is_empty()
expect found("ha ha", "ha ha ha") == ["ha ha", "ha ha"]
expect found("жди", "ЖДИИИ, ждии") == ["ЖДИИИ"]
expect found("汇款", "请汇款给我") == ["汇款"]

test "a phrase is found when the marks in and around its words are styled too" {
  expect found("bitcoin", "𝐛𝐢𝐭𝐜𝐨𝐢𝐧'𝐬 value") == ["𝐛𝐢𝐭𝐜𝐨𝐢𝐧"]
  expect found("bitcoin", "bitcoin'\u{455} value") == ["bitcoin"]
  expect found("gift card", "ｇｉｆｔ ｃ＠ｒｄ") == ["ｇｉｆｔ ｃ＠ｒｄ"]
  expect found("don't", "ｄｏｎ＇ｔ") == ["ｄｏｎ＇ｔ"]
  expect found("$5", "US$５") == ["$５"] and found("50%", "50％") == ["50％"]
}

expect found("cash", "c@$h") == ["c@$h"] and found("password", "p@$$word") == ["p@$$word"]

test "a word isn't hidden by a neighbor that can't be part of it" {
  expect found("電子マネー", "電子マネー5000円") == ["電子マネー"]
  expect found("bitcoin", "マネーbitcoin") == ["bitcoin"]
  expect found("bitcoin", "bitcoin\u{f8ff}") == ["bitcoin"]   // Some phones draw a logo for this.
  expect found("bitcoin", "bitcoin\u{1faff}") == ["bitcoin"]  // This is kept for a future emoji.
}

test "a word is found under the marks that a glitch font piles on it" {
  expect found("bitcoin", "b\u{489}i\u{489}tcoin") == ["b\u{489}i\u{489}tcoin"]
  expect found("bitcoin", "bit\u{345}coin") == ["bit\u{345}coin"]
  expect found("汇款", "汇\u{489}款\u{e49}") == ["汇\u{489}款\u{e49}"]
}

expect found("don't", "don‘t, don´t, don`t") == ["don‘t", "don´t", "don`t"]

test "a phrase stops at the end of a sentence, unless it has one there too" {
  expect found("gift card", "What a gift. Card games are fun").is_empty()
  expect found("St. Anne", "St. Anne or St Anne") == ["St. Anne", "St Anne"]
}

test "lists that share a phrase each find it" {
  var book = PhraseBook()
  _ = book.add([phrase("a"), phrase("b")])
  _ = book.add([phrase("b")])
  expect book.find(Post("a b")).map(spans => spans.map(span => span.start)) == [[0, 1], [1]]
}

table Letter | plain: Str | disguises: Str {
  a          | "a"        | "A4@＠аá"
  s          | "s"        | "S5$＄ѕš"
  e          | "e"        | "E3３е"
  x          | "x"        | "X𝐱"
}

// The ends stay plain, since a sign at the edge of a word isn't part of it.
test "a word is found however the letters inside it are disguised" {
  (first, second, third) = (each(Letter.all), each(Letter.all), each(Letter.all))
  var typings: List<Text> = ["w"]
  for letter in [first, second, third] {
    typings = typings.flat_map(start => letter.disguises.char_list().map(next => "{start}{next}"))
  }

  for start in typings {
    is_price =
      ["$", "＄"].any(sign => ["3", "３", "4", "5"].any(digit => start.contains(sign + digit)))
    is_decorated = start.replace("＄", "$").contains("$$$")
    expected: List<Text> = if is_price or is_decorated { [] } else { ["{start}w"] }
    expect found("w{first.plain}{second.plain}{third.plain}w", "a {start}w b") == expected
  }
}

test "a phrase matches the words inside an item" {
  expect found("bitcoin", "www.bitcoin.test") == ["bitcoin"]
  expect found("send bitcoin", "a.com/send?bitcoin") == ["send?bitcoin"]
}

test "a phrase that has a link still matches the same words where they aren't one" {
  expect found("a.com/?x", "a.com/?x, a com? X") == ["a.com/?x", "a com? X"]
}
