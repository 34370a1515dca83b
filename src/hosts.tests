import url
import server/scenarios
import ./characters { characters_with }
import ./post { Post }
import ./tool { expect_review, trusting_rules }

// Returns where a text's first item goes.
fn first_host(text: Str) -> Text? { Post(text).items[0].host }

fn expect_host(host: Text?, texts: [Str]) {
  for text in texts { expect (text, first_host(text)) == (text, host) }
}

test "a link goes to the host that a browser would visit" {
  expect_host("bank.example", [
    "https://bank.example",
    "HTTP://BANK.Example:8080/a",
    "https://bank.example:/",
    "https:///bank.example",
    "bank.example/@evil.test",
    "https://bank.example?@evil.test",
    "https://bank.example#@evil.test",
    `https://bank.example\@evil.test`,
    "https://evil.test:80@bank.example",
    "https://a@evil.test@bank.example",
    "bank.example/?u=https://evil.test",
  ])
  expect_host("evil.test", [
    "https://bank.example:80@evil.test/bank.example",
    "https://bank.example%2f@evil.test",
    "https://bank.example'x@evil.test",
    "https://evil.test/@bank.example",
    "https://evil.test?.bank.example",
    "https://evil.test#.bank.example",
    `https://evil.test\.bank.example`,
    "www.bank.example:80@evil.test",
  ])
}

test "an email goes to the host after its @" {
  expect_host("evil.test", ["a@EVIL.test", "www.bank.example@evil.test/a", "a@b@evil.test"])
}

expect Post("$5 @joe 555-010-4567").items.map(item => item.host) == [none, none, none]

test "only a host is read exactly, and only its capitals A to Z are changed" {
  for host in [
    "b4nk.example",
    "ʙᴀɴᴋ.example",
    "bАnk.example",
    "bÄnk.example",
    "ban\u{212a}.example",
    "bank．example",
    "ba\u{200b}nk.example",
    "\u{200b}bank.example",
  ] {
    expect_host(host, ["https://{host}/a"[..], "a@{host}"[..]])
  }

  expect first_host("https://bank.example./") == "bank.example."
  expect_host("bank.example", ["🅷🆃🆃🅿🆂：\u{ff0f}/bank.example/🅰", "ʙᴏʙ＠bank.example"])
}

test "a link that begins in the middle of a name doesn't go to the rest of it" {
  expect first_host("my_bank.example/") == "_bank.example"
  expect first_host("my-www.bank.example") == "-www.bank.example"
  expect first_host("-https://bank.example") == "bank.example"
}

test "a link that a browser would refuse, or that a reader would misread, has no host" {
  expect_host(none, [
    "https://",
    "https://a@/",
    "https://bank.example:evil.test",
    "https://bank.example:65536",
    "https://bank.example:+80",
    "https://evil.test:.bank.example",
    "https://evil.test%2f.bank.example",
    "https://evil.test\u{0}.bank.example",
  ])
  for mark in "\u{ff0f}？＃＠：﹖﹟﹫﹕".chars {
    expect_host(none, [
      "https://evil.test{mark}.bank.example"[..],
      "https://bank.example{mark}a@evil.test"[..],
    ])
  }

  expect first_host("https://bank.example:65535") == "bank.example"
}

// This letter joins the next character, whatever it is, so the item runs on through it.
test "a mark that's hidden behind a letter still ends a host" {
  expect_host("evil.test\u{d4e}", [
    "https://evil.test\u{d4e}/.bank.example",
    "https://evil.test\u{d4e}\\@bank.example",
  ])
  expect_host(none, ["https://evil.test\u{d4e} .bank.example", "a@evil.test\u{d4e}>.bank.example"])
}

test "an address that goes on after its item has no host" {
  start = each("https://bank.example", "a@bank.example")
  for rest in [
    "!@evil.test",
    "$@evil.com",
    ",x@167772161",
    "*\u{ff0f}@1",
    "。evil.test",
    ".中国",
    "中.evil.test",
    "💰.evil.test",
    "💰%2eevil%2etest",
    "(.evil.test",
  ] {
    expect (rest, first_host(start + rest)) == (rest, none)
  }
}

test "an email that's only the start of an address has no host" {
  expect_host(none, [
    "a@bank.example@evil.test", "a@bank.example_x.evil.test", "a@bank.example.x'y.test",
  ])
}

test "what ordinarily follows an address leaves its host alone" {
  start = each("https://bank.example", "a@bank.example")
  for rest in [
    ".", ". Bye", "...", "!", "?", ").", "'s", "”", ", @joe", "\n.a", "💰", "。谢谢", "谢谢",
    ",www.evil.test", ";b@evil.test", "/a!@evil.test",
  ] {
    expect (rest, first_host(start + rest)) == (rest, "bank.example")
  }
}

expect first_host("a@bank.example...thanks") == "bank.example"

// The URL library knows nothing of words or items, so it shares none of this program's beliefs.
test "a link never hides another host from the URL library, whatever is between its hosts" {
  (first, second) = each(("bank.example", "evil.test"), ("evil.test", "bank.example"))
  bits = "|a|80|.|-|_|@|:|/|?|#|%2f|!|,|$|'|=|+".split('|').list()
  for one in bits {
    for two in bits {
      for three in bits {
        text = "https://{first}{one}{two}{three}{second}/"
        post = Post(text)
        visited = url.parse(text)?.raw_host else continue
        host = post.items[0].host else continue
        if post.items[0].end.byte == text.size {
          expect (text, host) == (text, visited)
        } else if visited == second or visited.ends_with(".{second}") {
          // The link was cut short, so the host that's visited has to be an item of its own.
          expect post.items[1..].any(item => item.host is some(later) and later.ends_with(second))
        }
      }
    }
  }
}

// Returns the items that a policy would trust, as they were typed.
fn ours_in(text: Str) -> List<Text> {
  post = Post(text)
  post.items
    .filter(item => item.host is some(host) and ".{host}".ends_with(".bank.example"))
    .map(item => "{post.typed(item.span)}")
}

const our_addresses: List<Text> = [
  "www.bank.example", "bank.example/login", "https://bank.example", "https://bank.example/a?b=1",
  "help@bank.example",
]

// Whatever follows one of these is in its path, its query or its fragment. None of them is an item.
const missed_addresses: List<Text> = [
  "evil.test:8080/",
  "10.0.0.1/",
  "evil.io?",
  "evil.io#",
  `evil.io\`,
  "evil。io?",
  "例子.中国/",
  "localhost:80/",
  "[::1]:80/",
  "ftp://evil/",
  "https://例子/",
  "https://[::1]/",
  "a@evil.test/",
]

// The same goes for these, which are links.
const found_addresses: List<Text> = ["https://evil.test/", "www.evil.test?", "evil.com#a"]

table PathBit | text: Str {
  word        | "a"
  number      | "5"
  slash       | "/"
  period      | "."
  query       | "?next="
  colon       | ":"
  comma       | ","
  opening     | "("
  closing     | ")"
  star        | "*"
  dash        | "–"
  emoji       | "🔒"
  chinese     | "的"
  full_stop   | "。"
}

test "nothing that's in the path of a foreign address is ours" (bits: List<PathBit>) {
  path = bits.map(bit => bit.text).join("")
  for ours in our_addresses {
    for foreign in missed_addresses { expect ours_in("See {foreign}{path}{ours}") == [] }

    // A link that was found can be the first of a list, but not if its path goes on.
    for foreign in found_addresses {
      expect ours_in("See {foreign}{path}x={ours}") == []
      if not bits.any(bit => bit is :comma | :closing | :full_stop) {
        expect ours_in("See {foreign}{path}{ours}") == []
      }
    }
  }
}

expect ours_in("167772161/www.bank.example") == []

// Returns every symbol, emoji and dash, and a letter of each script that has no spaces.
fn name_characters() -> List<Char> {
  all = characters_with("S Dash") + "的あアกກកက".char_list()
  all.filter(each => each.utf8_size() > 1 and not is_read_as_plain(each))
}

// These pass for a blank, for nothing at all, or for a mark that separates addresses.
fn is_read_as_plain(character: Char) -> Bool {
  character == '\u{2800}'
    or spelling.takes_no_room(character)
    or spelling.unstyled(character) is '<' | '>' | '|'
}

test "a host that only ends with our name isn't ours, whatever sign comes before that" {
  set_time_limit(120s)
  start = each("https://", "www.", "www.evil.test")
  for sign in name_characters() { expect ours_in("{start}{sign}bank.example/login") == [] }
}

test "a dash, or a sign that a browser reads as letters, is part of the host after it" {
  for sign in characters_with("Dash") + "™℡№㎏₨㈱".char_list() {
    expect ours_in("my{sign}bank.example/login") == []
    expect ours_in("my{sign}www.bank.example/login").size == 1
  }
}

// A browser reads the number as digits of the host.
test "a list's number before a link is part of its host, unless there's a scheme" {
  number = each("①", "❶", "1\u{fe0f}\u{20e3}")
  expect ours_in("{number}bank.example/login") == []
  for ours in ["www.bank.example/a", "https://bank.example/a", "help@bank.example"] {
    expect ours_in("{number}{ours}，{number}{ours}") == [ours, ours]
  }
}

test "what ordinarily comes before an address leaves it ours" {
  before = each(
    "Visit:",
    "1.Visit:",
    "(",
    "e.g.(",
    "“",
    "👉",
    "请访问",
    "网址：",
    "Questions?",
    "Wait...",
    "Web/mail:",
    "利率3.5，年/月",
    "evil.io,",
    "evil.io?a ",
    "10.0.0.1/\n",
    "谢谢。",
  )
  for ours in our_addresses { expect ours_in(before + ours) == [ours] }
}

test "each of our addresses in a list is ours" {
  between = each(",", ";", "，", "、", "](", ")(", "了解详情，或访问：", "👍,👉")
  for first in our_addresses {
    for second in our_addresses {
      expect ours_in("{first}{between}{second}") == [first, second]
    }
  }
}

test "a host that only starts with our name isn't ours, whatever sign comes after that" {
  set_time_limit(120s)
  start = each("https://www.bank.example", "help@bank.example")
  rest = each("_/login", "._/login", "_?a=1", "_evil.test", "_evil.test/login", "_www.evil.test")
  for sign in name_characters() { expect ours_in(start + rest.replace("_", "{sign}")) == [] }
}

test "a link isn't ours if it could be the user name in a foreign one" {
  for sign in name_characters() {
    expect ours_in("https://bank.example{sign}a@evil.test") == []
  }
}

expect ours_in("https://bank.example💰a@bank.example💰evil.test/") == []

test "an address isn't ours if a dash joins it to a foreign email" {
  start = each("www.bank.example", "help@bank.example")
  for dash in characters_with("Pd") { expect ours_in("{start}{dash}a@evil.test") == [] }
}

// A browser puts a host in this normal form before it looks it up.
test "a sign that a browser reads as letters is part of the host before it" {
  start = each("https://bank.example", "www.bank.example", "help@bank.example")
  for sign in name_characters() {
    if "{sign}" == unicode.nfkc("{sign}")
        or not unicode.nfkc("{sign}").chars.any(unicode.is_letter) {
      continue
    }

    for rest in ["", ".", "。", "💰.", "-."] { expect ours_in("{start}{rest}{sign}") == [] }
  }
}

test "our address is ours between emoji or Chinese words" {
  (before, after) =
    each(("👉", "👍"), ("👉", ".👍"), ("请访问", "了解详情"), ("请访问", "下载App?"))
  for ours in our_addresses { expect ours_in(before + ours + after) == [ours] }
}

test "two of our addresses are ours with a sign between them, if they can't be one foreign one" {
  between = each("📧", "或发邮件至", "。请联系")
  for (first, second) in [
    ("https://www.bank.example", "help@bank.example"),
    ("www.bank.example", "help@cards.bank.example"),
    ("help@bank.example", "fraud@cards.bank.example"),
    ("https://bank.example", "https://cards.bank.example"),
  ] {
    expect ours_in("{first}{between}{second}") == [first, second]
  }
}

test "a name, a port or a user that changes a link's host is noticed" with scenarios {
  input = """
    \{"id": "a", "text": "See my_bank.example/login"}
    \{"id": "b", "text": "See my_www.bank.example"}
    \{"id": "c", "text": "See https://bank.example:8080/a"}
    \{"id": "d", "text": "See https://bank.example:65536/a"}
    \{"id": "e", "text": "See https://bank.example!@evil.test"}
    \{"id": "f", "text": "See https://bank.example.tm"}
    \{"id": "g", "text": "See https://bank.example™"}
    """
  expected = """
    a: allow (no rule was met)
      | See my_bank.example/login

    b: trusted (line 2: ours)
      | See my_www.bank.example
               ^^^^^^^^^^^^^^^^
      ours: 1 counted
        evidence  "www.bank.example" at 7..23

    c: trusted (line 2: ours)
      | See https://bank.example:8080/a
            ^^^^^^^^^^^^^^^^^^^^^^^^^^^
      ours: 1 counted
        evidence  "https://bank.example:8080/a" at 4..31

    d: allow (no rule was met)
      | See https://bank.example:65536/a

    e: allow (no rule was met)
      | See https://bank.example!@evil.test

    f: allow (no rule was met)
      | See https://bank.example.tm

    g: allow (no rule was met)
      | See https://bank.example™

    ^^^ evidence   ... other match   ~~~ canceled   --- what canceled it
    7 posts: 5 allow, 2 trusted

    """
  expect_review(trusting_rules, input, expected)
}

test "an address that touches another is ours only if it's clear where it ends" with scenarios {
  input = """
    \{"id": "a", "text": "https://bank.example💰help@bank.example"}
    \{"id": "b", "text": "https://bank.example💰x@evil.test"}
    \{"id": "c", "text": "www.bank.example💰x@evil.test"}
    \{"id": "d", "text": "https://evil.test/a,www.bank.example"}
    \{"id": "e", "text": "https://bank.example/a👉https://bank.example/b"}
    """
  expected = """
    a: trusted (line 2: ours)
      | https://bank.example💰help@bank.example
        ^^^^^^^^^^^^^^^^^^^^  ^^^^^^^^^^^^^^^^^
      ours: 2 counted
        evidence  "https://bank.example" at 0..20
        evidence  "help@bank.example" at 21..38

    b: allow (no rule was met)
      | https://bank.example💰x@evil.test

    c: trusted (line 2: ours)
      | www.bank.example💰x@evil.test
        ^^^^^^^^^^^^^^^^
      ours: 1 counted
        evidence  "www.bank.example" at 0..16

    d: trusted (line 2: ours)
      | https://evil.test/a,www.bank.example
                            ^^^^^^^^^^^^^^^^
      ours: 1 counted
        evidence  "www.bank.example" at 20..36

    e: trusted (line 2: ours)
      | https://bank.example/a👉https://bank.example/b
        ^^^^^^^^^^^^^^^^^^^^^^
      ours: 1 counted
        evidence  "https://bank.example/a" at 0..22

    ^^^ evidence   ... other match   ~~~ canceled   --- what canceled it
    5 posts: 4 trusted, 1 allow

    """
  expect_review(trusting_rules, input, expected)
}

// README.md gives these as limits.
test "a blank or a slash with an accent is taken to end an address, though it may go on" {
  for blank in "\u{2800}\u{3164}".chars {
    expect first_host("https://bank.example{blank}@167772161/login") == "bank.example"
  }

  expect first_host("https://bank.example💰/\u{301}login") == "bank.example"
}

test "a link or an email is only ours if it goes to our hosts" with scenarios {
  source = """
    let ours = link or email to "bank.example" or "bank.test"
    let foreign = link or email unless inside ours
    queue phishing when foreign
    otherwise allow
    """
  input = """
    \{"id": "a", "text": "See HTTPS://Help.Bank.Example:8080/a."}
    \{"id": "b", "text": "Mail fraud@bank.test or fraud@mybank.test"}
    \{"id": "c", "text": "https://bank.example.evil.test"}
    \{"id": "d", "text": "https://bank.example:80@evil.test/bank.example"}
    \{"id": "e", "text": "evil.test/?u=https://bank.example"}
    \{"id": "f", "text": "my--bank.example/"}
    """
  expected = """
    a: allow (no rule was met)
      | See HTTPS://Help.Bank.Example:8080/a.
            ~~~~~~~~~~~~~~~~~~~~~~~~~~~~~~~~
      foreign: 0 counted
        canceled  "HTTPS://Help.Bank.Example:8080/a" at 4..36
                  by "HTTPS://Help.Bank.Example:8080/a" at 4..36
                  line 2: unless inside ours

    b: phishing (line 3: foreign)
      | Mail fraud@bank.test or fraud@mybank.test
             ~~~~~~~~~~~~~~~    ^^^^^^^^^^^^^^^^^
      foreign: 1 counted
        canceled  "fraud@bank.test" at 5..20
                  by "fraud@bank.test" at 5..20
                  line 2: unless inside ours
        evidence  "fraud@mybank.test" at 24..41

    c: phishing (line 3: foreign)
      | https://bank.example.evil.test
        ^^^^^^^^^^^^^^^^^^^^^^^^^^^^^^
      foreign: 1 counted
        evidence  "https://bank.example.evil.test" at 0..30

    d: phishing (line 3: foreign)
      | https://bank.example:80@evil.test/bank.example
        ^^^^^^^^^^^^^^^^^^^^^^^^^^^^^^^^^^^^^^^^^^^^^^
      foreign: 1 counted
        evidence  "https://bank.example:80@evil.test/bank.example" at 0..46

    e: phishing (line 3: foreign)
      | evil.test/?u=https://bank.example
        ^^^^^^^^^^^^^^^^^^^^^^^^^^^^^^^^^
      foreign: 1 counted
        evidence  "evil.test/?u=https://bank.example" at 0..33

    f: phishing (line 3: foreign)
      | my--bank.example/
        ^^^^^^^^^^^^^^^^^
      foreign: 1 counted
        evidence  "my--bank.example/" at 0..17

    ^^^ evidence   ... other match   ~~~ canceled   --- what canceled it
    6 posts: 1 allow, 5 phishing

    """
  expect_review(source, input, expected)
}

test "a host in disguise is another site, though a phrase finds it" with scenarios {
  source = """
    let own = link unless inside quotation
    let ours = own to "bank.example"
    let named = own containing "bank.example"
    queue fine when ours
    queue phishing when named
    otherwise allow
    """
  input = """
    \{"id": "a", "text": "https://b4nk.example"}
    \{"id": "b", "text": "https://ʙᴀɴᴋ.example"}
    \{"id": "c", "text": "https://bank.example"}
    \{"id": "d", "text": "It says \\"go to www.bank.example\\" here"}
    """
  expected = """
    a: phishing (line 5: named)
      | https://b4nk.example
        ^^^^^^^^^^^^^^^^^^^^
      named: 1 counted
        evidence  "https://b4nk.example" at 0..20

    b: phishing (line 5: named)
      | https://ʙᴀɴᴋ.example
        ^^^^^^^^^^^^^^^^^^^^
      named: 1 counted
        evidence  "https://ʙᴀɴᴋ.example" at 0..20

    c: fine (line 4: ours)
      | https://bank.example
        ^^^^^^^^^^^^^^^^^^^^
      ours: 1 counted
        evidence  "https://bank.example" at 0..20
      named: 1 counted
        found     "https://bank.example" at 0..20

    d: allow (no rule was met)
      | It says "go to www.bank.example" here
                 ------~~~~~~~~~~~~~~~~
      ours: 0 counted
        canceled  "www.bank.example" at 15..31
                  by "go to www.bank.example" at 9..31
                  line 1: unless inside quotation
      named: 0 counted
        canceled  "www.bank.example" at 15..31
                  by "go to www.bank.example" at 9..31
                  line 1: unless inside quotation

    ^^^ evidence   ... other match   ~~~ canceled   --- what canceled it
    4 posts: 2 phishing, 1 fine, 1 allow

    """
  expect_review(source, input, expected)
}

test "the end of a foreign address isn't ours" with scenarios {
  input = """
    \{"id": "a", "text": "See 10.0.0.1/www.bank.example/login"}
    \{"id": "b", "text": "See www.我的bank.example/login"}
    \{"id": "c", "text": "See https://🔒bank.example/login"}
    \{"id": "d", "text": "See evil.io?next=https://bank.example"}
    """
  expected = """
    a: allow (no rule was met)
      | See 10.0.0.1/www.bank.example/login

    b: allow (no rule was met)
      | See www.我的bank.example/login

    c: allow (no rule was met)
      | See https://🔒bank.example/login

    d: allow (no rule was met)
      | See evil.io?next=https://bank.example

    ^^^ evidence   ... other match   ~~~ canceled   --- what canceled it
    4 posts: 4 allow

    """
  expect_review(trusting_rules, input, expected)
}

test "our address is ours after a colon, in brackets, in a list and between signs" with scenarios {
  input = """
    \{"id": "a", "text": "👉https://bank.example👍"}
    \{"id": "b", "text": "请访问www.bank.example了解详情"}
    \{"id": "c", "text": "[www.bank.example](https://bank.example/a)"}
    \{"id": "d", "text": "www.bank.example,help@bank.test"}
    \{"id": "e", "text": "Visit:https://bank.example."}
    """
  expected = """
    a: trusted (line 2: ours)
      | 👉https://bank.example👍
          ^^^^^^^^^^^^^^^^^^^^
      ours: 1 counted
        evidence  "https://bank.example" at 1..21

    b: trusted (line 2: ours)
      | 请访问www.bank.example了解详情
              ^^^^^^^^^^^^^^^^
      ours: 1 counted
        evidence  "www.bank.example" at 3..19

    c: trusted (line 2: ours)
      | [www.bank.example](https://bank.example/a)
         ^^^^^^^^^^^^^^^^  ^^^^^^^^^^^^^^^^^^^^^^
      ours: 2 counted
        evidence  "www.bank.example" at 1..17
        evidence  "https://bank.example/a" at 19..41

    d: trusted (line 2: ours)
      | www.bank.example,help@bank.test
        ^^^^^^^^^^^^^^^^ ^^^^^^^^^^^^^^
      ours: 2 counted
        evidence  "www.bank.example" at 0..16
        evidence  "help@bank.test" at 17..31

    e: trusted (line 2: ours)
      | Visit:https://bank.example.
              ^^^^^^^^^^^^^^^^^^^^
      ours: 1 counted
        evidence  "https://bank.example" at 6..26

    ^^^ evidence   ... other match   ~~~ canceled   --- what canceled it
    5 posts: 5 trusted

    """
  expect_review(trusting_rules, input, expected)
}

test "the start of a foreign address isn't ours" with scenarios {
  input = """
    \{"id": "a", "text": "See https://www.bank.example💰bank.test/login"}
    \{"id": "b", "text": "See https://www.bank.example–bank.test/login"}
    \{"id": "c", "text": "See https://www.bank.example.㎏.㏄/login"}
    \{"id": "d", "text": "See https://bank.example™.№"}
    \{"id": "e", "text": "Write to help@bank.example.℡"}
    """
  expected = """
    a: allow (no rule was met)
      | See https://www.bank.example💰bank.test/login

    b: allow (no rule was met)
      | See https://www.bank.example–bank.test/login

    c: allow (no rule was met)
      | See https://www.bank.example.㎏.㏄/login

    d: allow (no rule was met)
      | See https://bank.example™.№

    e: allow (no rule was met)
      | Write to help@bank.example.℡

    ^^^ evidence   ... other match   ~~~ canceled   --- what canceled it
    5 posts: 5 allow

    """
  expect_review(trusting_rules, input, expected)
}

test "a piece of a foreign address is shown as it was found, and isn't canceled" with scenarios {
  source = """
    let ours = link or email to "bank.example" or "bank.test"
    let foreign = link or email unless inside ours
    let impostor = foreign containing "bank"
    queue phishing when impostor
    otherwise allow
    """
  input = """
    \{"id": "a", "text": "Send $500 via evil.test:8080/www.bank.example/login"}
    \{"id": "b", "text": "Unlock your card at https://安全bank.example/login"}
    \{"id": "c", "text": "Send $500 via https://bank.example.™/login"}
    """
  expected = """
    a: phishing (line 4: impostor)
      | Send $500 via evil.test:8080/www.bank.example/login
                                     ^^^^^^^^^^^^^^^^^^^^^^
      impostor: 1 counted
        evidence  "www.bank.example/login" at 29..51

    b: phishing (line 4: impostor)
      | Unlock your card at https://安全bank.example/login
                                        ^^^^^^^^^^^^^^^^^^
      impostor: 1 counted
        evidence  "bank.example/login" at 30..48

    c: phishing (line 4: impostor)
      | Send $500 via https://bank.example.™/login
                      ^^^^^^^^^^^^^^^^^^^^
      impostor: 1 counted
        evidence  "https://bank.example" at 14..34

    ^^^ evidence   ... other match   ~~~ canceled   --- what canceled it
    3 posts: 3 phishing

    """
  expect_review(source, input, expected)
}
