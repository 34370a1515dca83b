// Returns each item's kind, and then the characters that were typed for it.
fn found(text: Str) -> List<Text> {
  find(words.split(text)).map(item => "{item.kind.name} {text[item.start.byte..item.end.byte]}")
}

fn expect_whole(kind: Kind, texts: [Str]) {
  for text in texts {
    expect found(text) == ["{kind.name} {text}"]
    expect found("So, {text}. Bye") == ["{kind.name} {text}"]
  }
}

fn expect_none(texts: [Str]) {
  for text in texts { expect found(text) == [] }
}

expect found("").is_empty() and found("Never.Send 3.50/month @5 on 2027-01-09").is_empty()

test "an amount is a number with a currency's sign or name" {
  expect_whole(:amount, ["$5", "€5k", "£1,000.50", "49.99€", "2.5K$", "₿0.5", "₹1,00,000", "$٥٠"])
  expect_whole(:amount, ["5 dollars", "1,000 Euros", "5k USD", "5\u{a0}eur", "0.5 BTC"])
  expect_none(["49.99", "$ 5", "5 $", "$k", "$5kg", "$5kk", "a5€", "5%", "$1'000", "5💰"])
  expect_none(["5USD", "5  USD", "5\nUSD", "5-USD", "5 dollar", "5 USDT", "USD 5", "5 u$d"])
}

test "an amount ends with its number, and has one sign or name" {
  expect found("US$5, $1,,000 $5k.5 $5.50x")
    == ["amount $5", "amount $1", "amount $5k", "amount $5"]
  expect found("$5 USD, $6$, 7$8") == ["amount $5", "amount $6", "amount 7$"]
  expect found("1,,000€ 5k,6€") == ["amount 000€", "amount 6€"]
}

test "a phone has 10 to 15 digits, and a longer run has none in it" {
  separator = each("", " ", "-", ".", "\u{2011}", "\u{a0}")
  for count in 1..=32 {
    text = List.filled(count, "5").join(separator)
    if 10 <= count <= 15 {
      expect_whole(:phone, [text[..], "+{text}"[..]])
    } else {
      expect_none([text[..], "+{text}"[..]])
    }
  }
}

test "one of a phone's groups may be in parentheses" {
  expect_whole(:phone, ["(555) 010-4567", "(555)010-4567", "1(555)0104567", "1-(555)-010.4567"])
  expect_whole(:phone, ["+44 (0) 7700 900123", "+(44)7700900123", "555 010 (4567)", "(5550104567)"])
  expect found("(555-010-4567)") == ["phone 555-010-4567"]
  expect found("(555 010-4567") == ["phone 555 010-4567"]
  expect found("(1) (555) 010-4567 (2)") == ["phone (555) 010-4567"]
  expect_none(["(555) (010) 4567", "(555 010) 4567", "(4111) 1111 1111 1111"])
}

test "a phone is whole words on one line, with one separator at a time" {
  expect_none(["555  010 4567", "555 - 010 4567", "555\n010 4567", "555,010,4567", "555/010/4567"])
  expect_none(["x555-010-4567", "555-010-4567x", "555'010'4567"])
  expect found("+ 555-010-4567 9am") == ["phone 555-010-4567"]
}

test "items are taken from left to right, and an amount wins a tie with a phone" {
  expect found("$500 555.010.4567") == ["amount $500", "phone 555.010.4567"]
  expect found("$5000000 555 010 4567") == ["amount $5000000", "phone 555 010 4567"]
  expect found("5550104567 USD") == ["amount 5550104567 USD"]
  expect found("555-010-4567€") == ["phone 555-010-4567"]
  expect found("4111 1111 1111 1111 5 dollars") == ["amount 5 dollars"]
}

test "styled digits and invisible characters make no difference to a number" {
  expect_whole(:amount, [
    "＄５，０００ｋ",
    "$\u{200b}𝟓",
    "5\u{200b} ᴅᴏʟʟᴀʀꜱ",
    "5\u{fe0f}\u{20e3} 🅱🆃🅲",
  ])
  expect_whole(:phone, ["（５５５）０１０－４５６７", "＋⑤⑤⑤\u{200b}-\u{ad}010-45\u{200b}67"])
}
