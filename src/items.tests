import server/scenarios
import ./outlines { items_of }
import ./tool { expect_explanation, expect_review }

fn expect_whole(kind: Kind, texts: [Str]) {
  for text in texts {
    expect items_of(text) == ["{kind.name} {text}"]
    expect items_of("So, {text}. Bye") == ["{kind.name} {text}"]
  }
}

fn expect_none(texts: [Str]) {
  for text in texts { expect items_of(text) == [] }
}

expect items_of("").is_empty() and items_of("Never.Send 3.50/month @5 on 2027-01-09").is_empty()

test "an amount is a number with a currency's sign or name" {
  expect_whole(:amount, ["$5", "€5k", "£1,000.50", "49.99€", "2.5K$", "₿0.5", "₹1,00,000", "$٥٠"])
  expect_whole(:amount, ["5 dollars", "1,000 Euros", "5k USD", "5\u{a0}eur", "0.5 BTC"])
  expect_none(["49.99", "$ 5", "5 $", "$k", "$5kg", "$5kk", "a5€", "5%", "$1'000", "5💰"])
  expect_none(["5USD", "5  USD", "5\nUSD", "5-USD", "5 dollar", "5 USDT", "USD 5", "5 u$d"])
}

test "an amount ends with its number, and has one sign or name" {
  expect items_of("US$5, $1,,000 $5k.5 $5.50x")
    == ["amount $5", "amount $1", "amount $5k", "amount $5"]
  expect items_of("$5 USD, $6$, 7$8") == ["amount $5", "amount $6", "amount 7$"]
  expect items_of("1,,000€ 5k,6€") == ["amount 000€", "amount 6€"]
}

test "a phone has 10 to 15 digits, and a longer run has none in it" {
  separator = each("", " ", "-", ".", "\u{2011}", "\u{a0}")
  for count in 1..=32 {
    text = List.filled(count, "5").join(separator)
    if 10 <= count <= 15 {
      expect_whole(:phone, [text[..], "+{text}"[..]])
    } else {
      expect_none([text[..], "+{text}"[..]])
    }
  }
}

test "one of a phone's groups may be in parentheses" {
  expect_whole(:phone, ["(555) 010-4567", "(555)010-4567", "1(555)0104567", "1-(555)-010.4567"])
  expect_whole(:phone, ["+44 (0) 7700 900123", "+(44)7700900123", "555 010 (4567)", "(5550104567)"])
  expect items_of("(555-010-4567)") == ["phone 555-010-4567"]
  expect items_of("(555 010-4567") == ["phone 555 010-4567"]
  expect items_of("(1) (555) 010-4567 (2)") == ["phone (555) 010-4567"]
  expect_none(["(555) (010) 4567", "(555 010) 4567", "(4111) 1111 1111 1111"])
}

test "a phone is whole words on one line, with one separator at a time" {
  expect_none(["555  010 4567", "555 - 010 4567", "555\n010 4567", "555,010,4567", "555/010/4567"])
  expect_none(["x555-010-4567", "555-010-4567x", "555'010'4567"])
  expect items_of("+ 555-010-4567 9am") == ["phone 555-010-4567"]
}

test "items are taken from left to right, and an amount wins a tie with a phone" {
  expect items_of("$500 555.010.4567") == ["amount $500", "phone 555.010.4567"]
  expect items_of("$5000000 555 010 4567") == ["amount $5000000", "phone 555 010 4567"]
  expect items_of("5550104567 USD") == ["amount 5550104567 USD"]
  expect items_of("555-010-4567€") == ["phone 555-010-4567"]
  expect items_of("4111 1111 1111 1111 5 dollars") == ["amount 5 dollars"]
}

test "styled digits and invisible characters make no difference to a number" {
  expect_whole(:amount, [
    "＄５，０００ｋ",
    "$\u{200b}𝟓",
    "5\u{200b} ᴅᴏʟʟᴀʀꜱ",
    "5\u{fe0f}\u{20e3} 🅱🆃🅲",
  ])
  expect_whole(:phone, ["（５５５）０１０－４５６７", "＋⑤⑤⑤\u{200b}-\u{ad}010-45\u{200b}67"])
}

test "an email is joined words, an @ and a host" {
  expect_whole(:email, ["a@b.test", "a.b+c_d-5@my--mail.5.test", "o'shea@münchen.example"])
  expect_whole(:email, ["www.evil.com@bank.test", "5550104567@sms.test", "a@-b-.t5"])
  expect items_of("a..b@c.test, a++b@c.test") == ["email b@c.test", "email b@c.test"]
  expect items_of("a@b.test- c@d.test.5 e@f.test/g")
    == ["email a@b.test", "email c@d.test", "email e@f.test"]
  expect_none(["a@b", "a@b..test", "a @ b.test", "a@\nb.test", "a@1.2.3.4", "a@b_c.test"])
}

test "a link begins with a scheme, or with a host that looks like a site's" {
  expect_whole(:link, ["http://a", "HTTPS://1.2.3.4", "https://", "www.a", "WWW.5.test"])
  expect_whole(:link, ["a.com", "a.b.NET", "shop.org.test", "5.com.5", "my--a.test/", "a.test-/"])
  expect_whole(:link, ["bank.com@167772161", "www.bank@evil/x", "a.com--don't"])
  expect_none(["a.test", "com.test", "a.community", "a.com-b.test", "a.b-com", "www", "www.5"])
  expect_none(["a..com", "a. com", "1.2.3.4/a", "a.b.5/", "a/b", "http:/a", "ftp://a", "xhttp://a"])
  expect_none(["ca$h.com", "a.co'm", "awww.test", "www-a.test", "a.test /", "evil dot com"])
}

test "a link can begin after other parts that make none" {
  expect items_of("Go.www.a.test") == ["link www.a.test"]
  expect items_of("Go.to-https://a, 1.2-http://b") == ["link https://a", "link http://b"]
  expect items_of("5-www.5.a@b") == ["link www.5.a@b"]
  expect items_of("-a.com--, a_b.com") == ["link a.com", "link b.com"]
}

test "a link runs on through its own marks, and ends with a word or a slash" {
  for byte in 0x20..0x7f {
    mark = Char(u8(byte))
    is_word = mark is 'a'..='z' | 'A'..='Z' | '0'..='9' | '%' | '+'
    last = if is_word or mark == '/' { "{mark}" } else { "" }
    expect items_of("www.a/{mark}") == ["link www.a/{last}"]

    runs_on = is_word or "-._~/?#@:&=".chars.has(mark)
    expect items_of("www.a/{mark}b") == [if runs_on { "link www.a/{mark}b" } else { "link www.a/" }]
  }

  expect items_of("www.a/don't") == ["link www.a/don't"] and items_of("a.com's") == ["link a.com"]
  expect items_of("请看www.a.test谢谢 a.com💰b a.com/\nb")
    == ["link www.a.test", "link a.com", "link a.com/"]
}

test "a handle is an @ and a run that has a letter" {
  expect_whole(:handle, ["@joe", "@joe_99", "@_5__a_", "@99j", "@жди"])
  expect items_of("@@joe's @a.test @b-c") == ["handle @joe", "handle @a", "handle @b"]
  expect_none(["@", "@5", "@_", "@5_5", "@ joe", "joe@home", "@ca$h", "@a_don't", "@💰"])
}

test "of two items that begin at one word, the kind that's listed first wins" {
  expect items_of("@evil.com/x") == ["link evil.com/x"]
  expect items_of("@joe@mail.test") == ["email joe@mail.test"]
  expect items_of("@5550104567_a") == ["phone 5550104567"]
  expect items_of("5550104567.com") == ["link 5550104567.com"]
}

test "an item takes its words from any that would begin inside it" {
  expect_whole(:link, ["a.test/bob@b.test", "https://a/5550104567", "a.com/@joe"])
  expect items_of("$5.com") == ["amount $5"]
  expect items_of("@a_b.com") == ["handle @a_b"]
  expect items_of("+15550104567@sms.test") == ["phone +15550104567", "handle @sms"]
}

test "case, styles and invisible characters make no difference to an address" {
  expect_whole(:email, ["ʙᴏʙ＠𝐦𝐚𝐢𝐥．test", "a\u{200b}@\u{200b}b.\u{ad}test"])
  expect_whole(:link, [
    "ｈｔｔｐｓ：\u{ff0f}\u{ff0f}ａ\u{ff0f}",
    "🆆🆆🆆.a",
    "evil\u{200b}.ᴄ\u{200b}ᴏᴍ",
    "my\u{2011}a.test/",
  ])
  expect_whole(:handle, ["＠\u{200b}🅙🅞🅔＿"])
}

test "an explanation lists the kinds of item that the text has, in their order" with scenarios {
  expected = """
    o (no rule was met)
      | 5 EUR at a.com
      sentence: 1 counted
        found     "5 EUR at a.com" at 0..14
      quotation: 0 counted
      link: 1 counted
        found     "a.com" at 9..14
      amount: 1 counted
        found     "5 EUR" at 0..5

    """
  expect_explanation("queue q when phone otherwise o", "5 EUR at a.com", expected)
}

test "items are found and highlighted, and what's only like one isn't" with scenarios {
  source = """
    let item = email or link or amount or phone or handle
    queue seen when item
    otherwise allow
    """
  input = """
    \{"id": "a", "text": "Never.Send 3.50/month @5 on 2027-01-09 to 4111 1111 1111 1111"}
    \{"id": "b", "text": "Send $500 555.010.4567 or 0.5 BTC"}
    \{"id": "c", "text": "(See @evil.com/x, or shop.org.test!)"}
    \{"id": "d", "text": "Ring ５５５-０１０-４５６７ or (555)010-4567"}
    """
  expected = """
    a: allow (no rule was met)
      | Never.Send 3.50/month @5 on 2027-01-09 to 4111 1111 1111 1111

    b: seen (line 2: item)
      | Send $500 555.010.4567 or 0.5 BTC
             ^^^^ ^^^^^^^^^^^^    ^^^^^^^
      item: 3 counted
        evidence  "$500" at 5..9
        evidence  "555.010.4567" at 10..22
        evidence  "0.5 BTC" at 26..33

    c: seen (line 2: item)
      | (See @evil.com/x, or shop.org.test!)
              ^^^^^^^^^^     ^^^^^^^^^^^^^
      item: 2 counted
        evidence  "evil.com/x" at 6..16
        evidence  "shop.org.test" at 21..34

    d: seen (line 2: item)
      | Ring ５５５-０１０-４５６７ or (555)010-4567
             ^^^^^^^^^^^^^^^^^^^^^^    ^^^^^^^^^^^^^
      item: 2 counted
        evidence  "５５５-０１０-４５６７" at 5..17
        evidence  "(555)010-4567" at 21..34

    ^^^ evidence   ... other match   ~~~ canceled   --- what canceled it
    4 posts: 1 allow, 3 seen

    """
  expect_review(source, input, expected)
}

test "items are canceled and counted as other passages are" with scenarios {
  source = """
    let contact = handle or phone or "joe"
      unless inside quotation
    queue urgent when at least 2 contact
    queue watch when contact
    otherwise allow
    """
  input = """
    \{"id": "a", "text": "Ask @joe now"}
    \{"id": "b", "text": "He wrote \\"call 555-010-4567\\" so ask @ann"}
    \{"id": "c", "text": "@ann or +44 7700 900123"}
    """
  expected = """
    a: watch (line 4: contact)
      | Ask @joe now
            ^^^^
      contact: 1 counted
        evidence  "@joe" at 4..8

    b: watch (line 4: contact)
      | He wrote "call 555-010-4567" so ask @ann
                  -----~~~~~~~~~~~~         ^^^^
      contact: 1 counted
        canceled  "555-010-4567" at 15..27
                  by "call 555-010-4567" at 10..27
                  line 2: unless inside quotation
        evidence  "@ann" at 36..40

    c: urgent (line 3: at least 2 contact)
      | @ann or +44 7700 900123
        ^^^^    ^^^^^^^^^^^^^^^
      contact: 2 counted
        evidence  "@ann" at 0..4
        evidence  "+44 7700 900123" at 8..23

    ^^^ evidence   ... other match   ~~~ canceled   --- what canceled it
    3 posts: 2 watch, 1 urgent

    """
  expect_review(source, input, expected)
}

test "an explanation leaves out a kind of item that the policy has replaced" with scenarios {
  source = """
    let link = "click here"
    queue spam when link
    otherwise allow
    """
  expected = """
    spam (line 2: link)
      | Click here: www.a.test or @joe
        ^^^^^^^^^^
      sentence: 1 counted
        found     "Click here: www.a.test or @joe" at 0..30
      quotation: 0 counted
      handle: 1 counted
        found     "@joe" at 26..30
      link: 1 counted
        evidence  "Click here" at 0..10

    """
  expect_explanation(source, "Click here: www.a.test or @joe", expected)
}

test "an explanation shows each kind of item as it was typed" with scenarios {
  source = """
    queue contact when phone and handle
    otherwise allow
    """
  expected = """
    contact (line 1: phone and handle)
      | @joe_99 has €5k. Ring (555) 010-4567, a.b+c@mail.test or www.a.test/?x/.
        ^^^^^^^               ^^^^^^^^^^^^^^
      sentence: 2 counted
        found     "@joe_99 has €5k" at 0..15
        found     "Ring (555) 010-4567, a.b+c@mail.test or www.a.test/?x/" at 17..71
      quotation: 0 counted
      email: 1 counted
        found     "a.b+c@mail.test" at 38..53
      link: 1 counted
        found     "www.a.test/?x/" at 57..71
      amount: 1 counted
        found     "€5k" at 12..15
      phone: 1 counted
        evidence  "(555) 010-4567" at 22..36
      handle: 1 counted
        evidence  "@joe_99" at 0..7

    """
  expect_explanation(
    source,
    "@joe_99 has €5k. Ring (555) 010-4567, a.b+c@mail.test or www.a.test/?x/.",
    expected,
  )
}

test "an item counts as one word, and no sentence ends in it" with scenarios {
  source = """
    let payment = "gift card" or "bitcoin"
    let request = "send" or "pay"
      unless after "never" within 4 words in the same sentence
    let scam = request then payment within 4 words in the same sentence
    queue fraud when scam
    otherwise allow
    """
  input = """
    \{"id": "a", "text": "Send me $1,000 in bitcoin"}
    \{"id": "b", "text": "Pay the 49.99€ fee by gift card"}
    \{"id": "c", "text": "Pay the 49.99 fee by gift card"}
    \{"id": "d", "text": "Never open https://a.test/b?x=1 or send bitcoin"}
    \{"id": "e", "text": "Send it to www.bitcoin.test"}
    """
  expected = """
    a: fraud (line 5: scam)
      | Send me $1,000 in bitcoin
        ^^^^^^^^^^^^^^^^^^^^^^^^^
      scam: 1 counted
        evidence  "Send me $1,000 in bitcoin" at 0..25

    b: fraud (line 5: scam)
      | Pay the 49.99€ fee by gift card
        ^^^^^^^^^^^^^^^^^^^^^^^^^^^^^^^
      scam: 1 counted
        evidence  "Pay the 49.99€ fee by gift card" at 0..31

    c: allow (no rule was met)
      | Pay the 49.99 fee by gift card

    d: allow (no rule was met)
      | Never open https://a.test/b?x=1 or send bitcoin
        -----                              ~~~~~~~~~~~~
      scam: 0 counted
        canceled  "send bitcoin" at 35..47
                  by "Never" at 0..5, through "send" at 35..39
                  line 3: unless after "never" within 4 words in the same sentence

    e: fraud (line 5: scam)
      | Send it to www.bitcoin.test
        ^^^^^^^^^^^^^^^^^^^^^^
      scam: 1 counted
        evidence  "Send it to www.bitcoin" at 0..22

    ^^^ evidence   ... other match   ~~~ canceled   --- what canceled it
    5 posts: 3 fraud, 2 allow

    """
  expect_review(source, input, expected)
}
