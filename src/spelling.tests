test "case, accents, styles and invisible characters make no difference" {
  typed = each(
    "GIFT",
    "gíft",
    "gi\u{301}ft",
    "ＧＩＦＴ",
    "𝐆𝐢𝐟𝐭",
    "ⓖⓘⓕⓣ",
    "gi\u{200b}f\u{ad}t",
    "g\u{456}f\u{442}",
    "GİFT",
  )
  expect normalize(typed) == "gift"
}

expect normalize("Straße") == "strasse"
expect normalize("oﬃce") == "office"
expect normalize("Don’t") == "dont" and normalize("don't") == "dont"
expect normalize("👍🏽") == "👍"

// Each row has a Latin letter, and then the Cyrillic and Greek letters that pass for it.
const look_alikes: List<Text> = [
  "a АаΑα", "b ВвΒβ", "c Сс", "d Ԁԁ", "e ЕеΕε", "h НнҺһΗη", "i ІіΙι", "j ЈјͿϳ", "k КкΚκ", "l Ӏӏ",
  "m МмΜμ", "n Νν", "o ОоΟο", "p РрΡρ", "q Ԛԛ", "s Ѕѕ", "t ТтΤτ", "v Ѵѵ", "w Ԝԝ", "x ХхΧχ",
  "y УуҮүΥυ", "z Ζζ",
]

test "each look-alike is read as its Latin letter, in either case" {
  for row in look_alikes {
    for letter in row[2..].chars { expect normalize("{letter}") == row[..1] }
  }

  expect normalize("ı") == "i"
}

test "the other Cyrillic and Greek letters stay as they are" {
  others = "бгджзилпфцчшщъыьэюяγδθλξπσφψω"
  expect normalize(others) == others
}

expect normalize("ΜΟΝΕΥ") == "money"  // These are Greek capitals.

test "marks that make a different word are kept" {
  expect normalize("が") != normalize("か") and normalize("ぱ") != normalize("は")
  expect normalize("कुल") != normalize("कल")
}

test "digits, signs and stretched letters are read through" {
  expect reads_as("g1ft", "gift") and reads_as("paypa1", "paypal") and reads_as("c@$h", "cash")
  expect reads_as("freeeee", "free") and reads_as("nooow", "now") and reads_as("fr33", "free")
}

expect reads_as("freee3", "free") and reads_as("gooo0d", "good") and reads_as("alll1", "all")

test "each digit and sign stands for its own letters, and is looked up under them" {
  stand_ins = ["0o", "1i", "1l", "3e", "4a", "5s", "7t", "@a", "$s"]
  for seen in "0123456789@$abcdefghijklmnopqrstuvwxyz".chars {
    for wanted in "0123456789@$abcdefghijklmnopqrstuvwxyz".chars {
      is_match = seen == wanted or stand_ins.has("{seen}{wanted}")
      expect reads_as("x{seen}", "x{wanted}") == is_match
      if is_match { expect lookup_key("x{seen}") == lookup_key("x{wanted}") }
    }
  }
}

test "different words stay different" {
  expect not reads_as("mall", "mail") and not reads_as("good", "god") and not reads_as("of", "off")
  expect not reads_as("cards", "card") and not reads_as("card", "cards")
  expect not reads_as("505", "sos") and not reads_as("a1000", "a10") and not reads_as("mpe", "mp3")
}

table Key  | text: Str {
  i        | "i"
  l        | "l"
  one      | "1"
  o        | "o"
  zero     | "0"
  long_o   | "ooo"
  zhe      | "ж"
  long_zhe | "жжж"
}

fn short_words() -> List<Text> {
  var words: List<Text> = [""]
  for _ in 0..3 {
    words += words.flat_map(word => Key.all.map(key => word + key.text))
  }

  words
}

// A slow model, which lists all that a word made of Keys can stand for.
fn readings(word: Str) -> List<Text> {
  has_latin = word.chars.any(character => character is 'a'..='z')
  var all: List<Text> = [""]
  for run in word.char_list().chunks_by(character => character) {
    typed = "{run[0]}"
    if run.size >= 3 and not run[0].is_digit() {
      all = all.flat_map(start => List.filled_by(run.size, more => start + typed.repeat(more + 1)))
      continue
    }

    choices: List<Text> = match run[0] {
      '0' if has_latin => ["0", "o"]
      '1' if has_latin => ["1", "i", "l"]
      else => [typed]
    }

    for _ in run {
      all = all.flat_map(start => choices.map(choice => start + choice))
    }
  }

  all
}

test "a word reads as each of the model's readings, and as nothing else" {
  words = short_words()
  for seen in words {
    expected = readings(seen)
    for wanted in words + expected { expect reads_as(seen, wanted) == expected.has(wanted) }
  }
}

// Otherwise each word of a post would be compared with every phrase.
expect lookup_key("gift") != lookup_key("card")

test "a lookup finds every word that reads as the wanted one" {
  words = short_words()
  for seen in words {
    for wanted in words {
      if reads_as(seen, wanted) { expect lookup_key(seen) == lookup_key(wanted) }
    }
  }
}
