// A keycap or circled number in front of a word, as in ①Send, doesn't hide that word.
import server/scenarios
import ./outlines { items_of, outline }
import ./post { Post }
import ./tool { expect_review, payment_rules }

// Returns each keycap digit, and each character that Unicode calls a circled digit or number.
fn list_numbers() -> List<Text> {
  circled = "⓪①②③④⑤⑥⑦⑧⑨⑩⑪⑫⑬⑭⑮⑯⑰⑱⑲⑳㉑㉒㉓㉔㉕㉖㉗㉘㉙㉚㉛㉜㉝㉞㉟㊱㊲㊳㊴㊵㊶㊷㊸㊹㊺㊻㊼㊽㊾㊿"
    + "⓿❶❷❸❹❺❻❼❽❾❿⓫⓬⓭⓮⓯⓰⓱⓲⓳⓴⓵⓶⓷⓸⓹⓺⓻⓼⓽⓾🄋➀➁➂➃➄➅➆➇➈➉🄌➊➋➌➍➎➏➐➑➒➓㉈㉉㉊㉋㉌㉍㉎㉏"
  keycaps =
    "0123456789".char_list().flat_map(digit => ["{digit}\u{fe0f}\u{20e3}", "{digit}\u{20e3}"])
  circled.char_list().map(number => "{number}") + keycaps + ["🔟", "①②", "1\u{20e3}②"]
}

test "a list's number in front of a word reads as it does with a space after it" {
  before = each("", "Go ", "Go.", "so “", "请", "💰", "\n> ")
  for number in list_numbers() {
    for rest in [
      "Send it",
      "s3nd” it",
      "don't",
      "ca$h",
      "Al's",
      "Dr. Lee",
      "ꜱᴇɴᴅ",
      "🅱itcoin",
      "жди",
      "é",
      "\u{200b}pay",
      "'pay",
      "@joe",
      "www.a.test",
      "https://a",
      "a.com",
      "a.b@c.test",
    ] {
      // There the number is inside an address that begins with "Go".
      if before == "Go." and rest is "a.com" | "a.b@c.test" { continue }

      expect outline("{before}{number}{rest}").without_offsets()
        == outline("{before}{number} {rest}").without_offsets()
    }
  }
}

expect list_numbers().all(number => number == "🔟" or Post("a{number}a").words.size == 1)
expect outline("①$pay").words == ["1", "$", "pay"]

test "a list's number is read as other digits are, unless it begins a word and has a letter next" {
  for text in ["s③nd", "s3\u{fe0f}\u{20e3}nd", "pay①", "①5end", "5①a", "①②", "𝟓end", "５end"] {
    expect Post(text).words.size == 1
  }
}

test "an item that has a list's number inside it is found whole" {
  number = each("①", "5\u{fe0f}\u{20e3}")
  for shape in [
    "https://*a.test/*b?*c", "www.*a.test", "a-*b.com", "a.*b.test/", "www.a/*'b", "www.a/*$b",
    "a.*b@c.test", "a+*'b@c.test", "a@*b.*c.test", "@*joe", "@a_*b", "$*k", "*k USD", "1,*k€",
  ] {
    text = shape.replace("*", number)
    expect items_of(text).map(item => item.cut(' ').1) == [text]
  }

  expect items_of("@{number}a.com") == ["link {number}a.com"]
  expect items_of("@_{number}a.com") == ["link {number}a.com"]
  expect items_of("@{number}a@b.test") == ["email {number}a@b.test"]
}

test "a list's number doesn't hide the word after it" with scenarios {
  input = """
    \{"id": "a", "text": "1️⃣Send bitcoin"}
    \{"id": "b", "text": "2️⃣Never send bitcoin"}
    \{"id": "c", "text": "①Send bitcoin"}
    \{"id": "d", "text": "s3️⃣nd bitcoin"}
    \{"id": "e", "text": "Call 5️⃣5️⃣5️⃣0️⃣1️⃣0️⃣4️⃣5️⃣6️⃣7️⃣"}
    """
  expected = """
    a: fraud (line 6: scam)
      | 1️⃣Send bitcoin
          ^^^^^^^^^^^^
      scam: 1 counted
        evidence  "Send bitcoin" at 3..15

    b: allow (no rule was met)
      | 2️⃣Never send bitcoin
          ----- ~~~~~~~~~~~~
      scam: 0 counted
        canceled  "send bitcoin" at 9..21
                  by "Never" at 3..8, through "send" at 9..13
                  line 4: unless after "never" within 4 words in the same sentence

    c: fraud (line 6: scam)
      | ①Send bitcoin
         ^^^^^^^^^^^^
      scam: 1 counted
        evidence  "Send bitcoin" at 1..13

    d: fraud (line 6: scam)
      | s3️⃣nd bitcoin
        ^^^^^^^^^^^^^
      scam: 1 counted
        evidence  "s3️⃣nd bitcoin" at 0..14

    e: spam (line 7: phone)
      | Call 5️⃣5️⃣5️⃣0️⃣1️⃣0️⃣4️⃣5️⃣6️⃣7️⃣
             ^^^^^^^^^^^^^^^^^^^^
      phone: 1 counted
        evidence  "5️⃣5️⃣5️⃣0️⃣1️⃣0️⃣4️⃣5️⃣6️⃣7️⃣" at 5..35

    ^^^ evidence   ... other match   ~~~ canceled   --- what canceled it
    5 posts: 3 fraud, 1 allow, 1 spam

    """
  expect_review(payment_rules, input, expected)
}

test "a list's number is left out before an address, and kept inside an item" with scenarios {
  source = """
    let item = email or link or amount or handle
    queue seen when item
    otherwise allow
    """
  input = """
    \{"id": "a", "text": "Pay $⑤k now"}
    \{"id": "b", "text": "①www.a.test ②jo@a.test"}
    \{"id": "c", "text": "Ask @①joe"}
    \{"id": "d", "text": "See https://①a.test/②b"}
    """
  expected = """
    a: seen (line 2: item)
      | Pay $⑤k now
            ^^^
      item: 1 counted
        evidence  "$⑤k" at 4..7

    b: seen (line 2: item)
      | ①www.a.test ②jo@a.test
         ^^^^^^^^^^  ^^^^^^^^^
      item: 2 counted
        evidence  "www.a.test" at 1..11
        evidence  "jo@a.test" at 13..22

    c: seen (line 2: item)
      | Ask @①joe
            ^^^^^
      item: 1 counted
        evidence  "@①joe" at 4..9

    d: seen (line 2: item)
      | See https://①a.test/②b
            ^^^^^^^^^^^^^^^^^^
      item: 1 counted
        evidence  "https://①a.test/②b" at 4..22

    ^^^ evidence   ... other match   ~~~ canceled   --- what canceled it
    4 posts: 4 seen

    """
  expect_review(source, input, expected)
}
