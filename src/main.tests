// These tests run the real main on a simulated machine.
import server/scenarios { CommandResult, run_command, start_command, write_file }
import ./tool {
  expect_explanation, expect_review, payment_rules, refusal, transfer_rules, trusting_rules,
}

const rules = """
  let request = "send" or "buy" unless after "never" within 1 word
  let scam = request then "gift card" within 2 words unless inside quotation
  let pressure = "now"
  queue urgent when at least 2 scam and pressure
  queue fraud when scam
  otherwise allow
  """

const posts = """
  \{"id": "mixed", "text": "Néver send a gift card. Buy, send a Ｇ1ft card now", "likes": 3}

  \{"id": "quoted", "text": "He said “buy a gift card”"}
  """

fn with_tool(scene: fn()) {
  scenarios.run(main, autostart: false, files: [("rules", rules), ("posts", posts)], scene)
}

test "a review shows each post's queue, evidence and canceled matches" with scenarios {
  expected = """
    mixed: fraud (line 5: scam)
      | Néver send a gift card. Buy, send a Ｇ1ft card now
        ----- ~~~~~~~~~~~~~~~~  ^^^^^^^^^^^^^^^^^^^^^^ ...
      scam: 1 counted
        canceled  "send a gift card" at 6..22
                  by "Néver" at 0..5, through "send" at 6..10
                  line 1: unless after "never" within 1 word
        evidence  "Buy, send a Ｇ1ft card" at 24..45
        overlap   "send a Ｇ1ft card" at 29..45
      pressure: 1 counted
        found     "now" at 46..49

    quoted: allow (no rule was met)
      | He said “buy a gift card”
                 ~~~~~~~~~~~~~~~
      scam: 0 counted
        canceled  "buy a gift card" at 9..24
                  by "buy a gift card" at 9..24
                  line 2: unless inside quotation

    ^^^ evidence   ... other match   ~~~ canceled   --- what canceled it
    2 posts: 1 fraud, 1 allow

    """
  with_tool(() => {
    expect run_command("review rules posts") == CommandResult { stdout: expected }
    expect run_command("review rules -", input: posts) == CommandResult { stdout: expected }
    expect run_command("review rules -") == CommandResult { stdout: "0 posts\n" }
  })
}

test "a comparison shows the changed decisions, with the evidence on each side" with scenarios {
  expected = """
    quoted: allow -> fraud
    before: allow (no rule was met)
      | He said “buy a gift card”
                 ~~~~~~~~~~~~~~~
      scam: 0 counted
        canceled  "buy a gift card" at 9..24
                  by "buy a gift card" at 9..24
                  line 2: unless inside quotation
    after: fraud (line 5: scam)
      | He said “buy a gift card”
                 ^^^^^^^^^^^^^^^
      scam: 1 counted
        evidence  "buy a gift card" at 9..24

    ^^^ evidence   ... other match   ~~~ canceled   --- what canceled it
    1 of 2 decisions changed: 1 allow -> fraud

    """
  with_tool(() => {
    write_file("revised", rules.replace(" unless inside quotation", ""))
    expect run_command("compare rules revised posts") == CommandResult { stdout: expected }
  })
}

test "other evidence or another rule for the same queue isn't a change" with scenarios {
  with_tool(() => {
    write_file("revised", "let a = \"card now\"\nqueue fraud when a\notherwise allow")
    expect run_command("compare rules revised posts")
      == CommandResult { stdout: "0 of 2 decisions changed\n" }
  })
}

test "an explanation shows every named passage, even one that found nothing" with scenarios {
  expected = """
    fraud (line 5: scam)
      | Hi. Buy a gift card
            ^^^^^^^^^^^^^^^
      sentence: 2 counted
        found     "Hi" at 0..2
        found     "Buy a gift card" at 4..19
      quotation: 0 counted
      request: 1 counted
        found     "Buy" at 4..7
      scam: 1 counted
        evidence  "Buy a gift card" at 4..19
      pressure: 0 counted

    """
  with_tool(() => {
    expect run_command("explain rules 'Hi. Buy a gift card'") == CommandResult { stdout: expected }
  })
}

test "a terminal gets color, unless NO_COLOR is set" with scenarios {
  with_tool(() => {
    expect run_command("review rules posts", has_terminal: true).stdout.contains("\u{1b}[1;31mBuy")
    expect not run_command("NO_COLOR=1 review rules posts", has_terminal: true).stdout.has(0x1b)
  })
}

test "a post can't send commands to the terminal, or forge a line" with scenarios {
  with_tool(() => {
    post = `{"id": "a\nb\u001b[2J", "text": "send\n\u001b\u202e gift card"}`
    output = run_command("review rules -", input: post).stdout
    expect output.starts_with("a b\u{fffd}[2J: fraud")
    expect output.contains("\"send \u{fffd}\u{fffd} gift card\" at 0..17")
    expect output.chars.all(character => character == '\n' or not character.is_unsafe_to_print())
  })
}

test "no command prints a control character, wherever it came from" with scenarios {
  text = "send\u{1b} {"x".repeat(100)} \u{202e}card"
  command = each("review first posts", "compare first rules posts", "explain first '{text}'")
  with_tool(() => {
    write_file(
      "first",
      """
        let a = "send" then "card" within 1 word
        let b = "card" unless after "\u{1b}send"
        queue q when a and b
        otherwise o
        """,
    )
    write_file("posts", `{"id": "\u001b", "text": "send\u001b ` + "x".repeat(100) + ` \u202ecard"}`)
    output = run_command(command).stdout
    expect output.contains("send\u{fffd}") and output.contains("\u{fffd}card")
    expect output.chars.all(character => character == '\n' or not character.is_unsafe_to_print())
  })
}

test "a passage of over 100 bytes is shortened in the list, but not in the post" with scenarios {
  with_tool(() => {
    longest = "send {"é".repeat(42)}x gift card"
    expect run_command("explain rules '{longest}'").stdout
      .contains("evidence  \"{longest}\" at 0..58")

    output = run_command("explain rules 'send {"é".repeat(43)} gift card'").stdout
    expect output.contains("  | send {"é".repeat(43)} gift card\n")
    expect output.contains(
      "evidence  \"send {"é".repeat(22)} […] {"é".repeat(10)} gift card\" at 0..58"
    )
  })
}

test "a decision gives each threshold of its rule" with scenarios {
  with_tool(() => {
    output = run_command("explain rules 'Buy a gift card now. Send a gift card'").stdout
    expect output.lines()[0] == "urgent (line 4: at least 2 scam and pressure)"
  })
}

test "a decision says 'different', even for a threshold of 1" with scenarios {
  with_tool(() => {
    write_file("rules", "queue q when at least 1 different link and at least 1 link otherwise o")
    expect run_command("explain rules a.com").stdout.lines()[0]
      == "q (line 1: at least 1 different link and link)"
  })
}

test "one bad line refuses the batch, whichever command reads it" with scenarios {
  command = each("review rules -", "compare rules rules -")
  line =
    each(`{"id": "", "text": "a"}`, `{"id": 7, "text": "a"}`, `{"id": "a", "text": "a"} x`, "[]")
  with_tool(() => {
    result = run_command(command, input: posts.replace("\n", "\r\n") + "\r\n" + line)
    expect result.exit_code == 1 and result.stdout == ""
    expect result.stderr.starts_with("passages: -:4: ")
  })
}

test "a byte-order mark makes no difference to a batch" with scenarios {
  batch = each("", "\r\n", posts, "\r\n" + posts)
  with_tool(() => {
    expect run_command("review rules -", input: "\u{feff}" + batch)
      == run_command("review rules -", input: batch)
  })
}

test "a bad file is refused with its line, and nothing is reviewed" with scenarios {
  with_tool(() => {
    write_file("bad", "\u{feff}let a = \"é\"\nlet b = \"é\" or c")
    expect run_command("review bad posts")
      == refusal(1, "bad:2:16: no passage named 'c' is defined above")
    expect run_command("review rules -", input: posts + "\n" + `{"id": "mixed", "text": ""}`)
      == refusal(1, "-:4: line 1 has the same id")
    expect run_command("review rules -", input: `{"id": "a"}`)
      == refusal(1, `-:1: "text": is needed`)
    expect run_command("review rules missing") == refusal(2, "\"missing\": no such file or folder")
    expect run_command("compare rules missing posts")
      == refusal(2, "\"missing\": no such file or folder")
    expect run_command("review rules").exit_code == 2
  })
}

test "a reader that goes away ends the tool with 141" with scenarios {
  with_tool(() => {
    process = start_command("review rules posts")
    process.close_output()
    expect process.wait_for_exit(1m) == 141
  })
}

test "arrows and faces don't quote a line" with scenarios {
  input = """
    \{"id": "a", "text": ">>> SEND BITCOIN NOW <<< "}
    \{"id": "b", "text": ">_< send bitcoin"}
    \{"id": "c", "text": "Please buy\\n>:( a gift card"}
    """
  expected = """
    a: fraud (line 6: scam)
      | >>> SEND BITCOIN NOW <<<
            ^^^^^^^^^^^^
      scam: 1 counted
        evidence  "SEND BITCOIN" at 4..16

    b: fraud (line 6: scam)
      | >_< send bitcoin
            ^^^^^^^^^^^^
      scam: 1 counted
        evidence  "send bitcoin" at 4..16

    c: fraud (line 6: scam)
      | Please buy
               ^^^
      | >:( a gift card
        ^^^^^^^^^^^^^^^
      scam: 1 counted
        evidence  "buy >:( a gift card" at 7..26

    ^^^ evidence   ... other match   ~~~ canceled   --- what canceled it
    3 posts: 3 fraud

    """
  expect_review(payment_rules, input, expected)
}

test "a reply is quoted, and a line of arrows below it isn't" with scenarios {
  input = """
    \{"id": "a", "text": ">>send bitcoin <3"}
    \{"id": "b", "text": "> > send bitcoin\\n>>> BUY A GIFT CARD <<<"}
    """
  expected = """
    a: allow (no rule was met)
      | >>send bitcoin <3
          ~~~~~~~~~~~~---
      scam: 0 counted
        canceled  "send bitcoin" at 2..14
                  by "send bitcoin <3" at 2..17, through "send" at 2..6
                  line 3: unless inside quotation

    b: fraud (line 6: scam)
      | > > send bitcoin
            ~~~~~~~~~~~~
      | >>> BUY A GIFT CARD <<<
            ^^^^^^^^^^^^^^^
      scam: 1 counted
        canceled  "send bitcoin" at 4..16
                  by "send bitcoin" at 4..16, through "send" at 4..8
                  line 3: unless inside quotation
        evidence  "BUY A GIFT CARD" at 21..36

    ^^^ evidence   ... other match   ~~~ canceled   --- what canceled it
    2 posts: 1 allow, 1 fraud

    """
  expect_review(payment_rules, input, expected)
}

test "a row of dollar signs doesn't hide the words beside it" with scenarios {
  input = """
    \{"id": "a", "text": "SEND$$$BITCOIN$$$NOW"}
    \{"id": "b", "text": "send c@$h"}
    \{"id": "c", "text": "send$$$$$bitcoin"}
    \{"id": "d", "text": "$end bitcoin"}
    """
  expected = """
    a: fraud (line 6: scam)
      | SEND$$$BITCOIN$$$NOW
        ^^^^^^^^^^^^^^
      scam: 1 counted
        evidence  "SEND$$$BITCOIN" at 0..14

    b: fraud (line 6: scam)
      | send c@$h
        ^^^^^^^^^
      scam: 1 counted
        evidence  "send c@$h" at 0..9

    c: allow (no rule was met)
      | send$$$$$bitcoin

    d: allow (no rule was met)
      | $end bitcoin

    ^^^ evidence   ... other match   ~~~ canceled   --- what canceled it
    4 posts: 2 fraud, 2 allow

    """
  expect_review(payment_rules, input, expected)
}

test "small capitals are read in a request and in a denial" with scenarios {
  input = """
    \{"id": "a", "text": "Just ꜱᴇɴᴅ ᴀ ɢɪғᴛ ᴄᴀʀᴅ today"}
    \{"id": "b", "text": "ɴᴇᴠᴇʀ send bitcoin"}
    """
  expected = """
    a: fraud (line 6: scam)
      | Just ꜱᴇɴᴅ ᴀ ɢɪғᴛ ᴄᴀʀᴅ today
             ^^^^^^^^^^^^^^^^
      scam: 1 counted
        evidence  "ꜱᴇɴᴅ ᴀ ɢɪғᴛ ᴄᴀʀᴅ" at 5..21

    b: allow (no rule was met)
      | ɴᴇᴠᴇʀ send bitcoin
        ----- ~~~~~~~~~~~~
      scam: 0 counted
        canceled  "send bitcoin" at 6..18
                  by "ɴᴇᴠᴇʀ" at 0..5, through "send" at 6..10
                  line 4: unless after "never" within 4 words in the same sentence

    ^^^ evidence   ... other match   ~~~ canceled   --- what canceled it
    2 posts: 1 fraud, 1 allow

    """
  expect_review(payment_rules, input, expected)
}

test "black, bracketed and crossed letters are read, and shown as they were typed" with scenarios {
  input = """
    \{"id": "a", "text": "Ok 🆂🅴🅽🅳 🅱\u{fe0f}itcoin now"}
    \{"id": "b", "text": "🅢🅔🅝🅓 🅜🅔 🅢🅞🅜🅔 ⒝⒤⒯⒞⒪⒤⒩"}
    \{"id": "c", "text": "SENĐ bitϲøin"}
    """
  expected = """
    a: fraud (line 6: scam)
      | Ok 🆂🅴🅽🅳 🅱\u{fe0f}itcoin now
           ^^^^^^^^^^^^^
      scam: 1 counted
        evidence  "🆂🅴🅽🅳 🅱\u{fe0f}itcoin" at 3..16

    b: fraud (line 6: scam)
      | 🅢🅔🅝🅓 🅜🅔 🅢🅞🅜🅔 ⒝⒤⒯⒞⒪⒤⒩
        ^^^^^^^^^^^^^^^^^^^^
      scam: 1 counted
        evidence  "🅢🅔🅝🅓 🅜🅔 🅢🅞🅜🅔 ⒝⒤⒯⒞⒪⒤⒩" at 0..20

    c: fraud (line 6: scam)
      | SENĐ bitϲøin
        ^^^^^^^^^^^^
      scam: 1 counted
        evidence  "SENĐ bitϲøin" at 0..12

    ^^^ evidence   ... other match   ~~~ canceled   --- what canceled it
    3 posts: 3 fraud

    """
  expect_review(payment_rules, input, expected)
}

test "a rule can be written in fancy letters" with scenarios {
  source = """
    let coin = "złoty" or "ᴄᴀꜱʜ"
    queue money when at least 2 coin
    otherwise allow
    """
  input = """
    \{"id": "a", "text": "50 zloty in cash"}
    """
  expected = """
    a: money (line 2: at least 2 coin)
      | 50 zloty in cash
           ^^^^^    ^^^^
      coin: 2 counted
        evidence  "zloty" at 3..8
        evidence  "cash" at 12..16

    ^^^ evidence   ... other match   ~~~ canceled   --- what canceled it
    1 post: 1 money

    """
  expect_review(source, input, expected)
}

test "half of an emoji is one code point in a post's text" with scenarios {
  input = """
    \{"id": "a", "text": "\\ude00 \\ud83d\\udcb0 send bitcoin \\ud83d"}
    \{"id": "b", "text": "Type \\\\ud83d here"}
    """
  expected = """
    a: fraud (line 6: scam)
      | \u{fffd} 💰 send bitcoin \u{fffd}
             ^^^^^^^^^^^^
      scam: 1 counted
        evidence  "send bitcoin" at 4..16

    b: allow (no rule was met)
      | Type \\ud83d here

    ^^^ evidence   ... other match   ~~~ canceled   --- what canceled it
    2 posts: 1 fraud, 1 allow

    """
  expect_review(payment_rules, input, expected)
}

test "half of an emoji in an id refuses the batch" with scenarios {
  input = `{"id": "a", "text": "send bitcoin"}` + "\n" + `{"id": "b\ud83d", "text": "Hello"}`
  with_tool(() => {
    expect run_command("review rules -", input: input)
      == refusal(1, `-:2: "*": has half of a surrogate pair`)
  })
}

test "an explanation lists the kinds of item that the text has, in their order" with scenarios {
  expected = """
    o (no rule was met)
      | 5 EUR at a.com
      sentence: 1 counted
        found     "5 EUR at a.com" at 0..14
      quotation: 0 counted
      link: 1 counted
        found     "a.com" at 9..14
      amount: 1 counted
        found     "5 EUR" at 0..5

    """
  expect_explanation("queue q when phone otherwise o", "5 EUR at a.com", expected)
}

test "items are found and highlighted, and what's only like one isn't" with scenarios {
  source = """
    let item = email or link or amount or phone or handle
    queue seen when item
    otherwise allow
    """
  input = """
    \{"id": "a", "text": "Never.Send 3.50/month @5 on 2027-01-09 to 4111 1111 1111 1111"}
    \{"id": "b", "text": "Send $500 555.010.4567 or 0.5 BTC"}
    \{"id": "c", "text": "(See @evil.com/x, or shop.org.test!)"}
    \{"id": "d", "text": "Ring ５５５-０１０-４５６７ or (555)010-4567"}
    """
  expected = """
    a: allow (no rule was met)
      | Never.Send 3.50/month @5 on 2027-01-09 to 4111 1111 1111 1111

    b: seen (line 2: item)
      | Send $500 555.010.4567 or 0.5 BTC
             ^^^^ ^^^^^^^^^^^^    ^^^^^^^
      item: 3 counted
        evidence  "$500" at 5..9
        evidence  "555.010.4567" at 10..22
        evidence  "0.5 BTC" at 26..33

    c: seen (line 2: item)
      | (See @evil.com/x, or shop.org.test!)
              ^^^^^^^^^^     ^^^^^^^^^^^^^
      item: 2 counted
        evidence  "evil.com/x" at 6..16
        evidence  "shop.org.test" at 21..34

    d: seen (line 2: item)
      | Ring ５５５-０１０-４５６７ or (555)010-4567
             ^^^^^^^^^^^^^^^^^^^^^^    ^^^^^^^^^^^^^
      item: 2 counted
        evidence  "５５５-０１０-４５６７" at 5..17
        evidence  "(555)010-4567" at 21..34

    ^^^ evidence   ... other match   ~~~ canceled   --- what canceled it
    4 posts: 1 allow, 3 seen

    """
  expect_review(source, input, expected)
}

test "items are canceled and counted as other passages are" with scenarios {
  source = """
    let contact = handle or phone or "joe"
      unless inside quotation
    queue urgent when at least 2 contact
    queue watch when contact
    otherwise allow
    """
  input = """
    \{"id": "a", "text": "Ask @joe now"}
    \{"id": "b", "text": "He wrote \\"call 555-010-4567\\" so ask @ann"}
    \{"id": "c", "text": "@ann or +44 7700 900123"}
    """
  expected = """
    a: watch (line 4: contact)
      | Ask @joe now
            ^^^^
      contact: 1 counted
        evidence  "@joe" at 4..8

    b: watch (line 4: contact)
      | He wrote "call 555-010-4567" so ask @ann
                  -----~~~~~~~~~~~~         ^^^^
      contact: 1 counted
        canceled  "555-010-4567" at 15..27
                  by "call 555-010-4567" at 10..27
                  line 2: unless inside quotation
        evidence  "@ann" at 36..40

    c: urgent (line 3: at least 2 contact)
      | @ann or +44 7700 900123
        ^^^^    ^^^^^^^^^^^^^^^
      contact: 2 counted
        evidence  "@ann" at 0..4
        evidence  "+44 7700 900123" at 8..23

    ^^^ evidence   ... other match   ~~~ canceled   --- what canceled it
    3 posts: 2 watch, 1 urgent

    """
  expect_review(source, input, expected)
}

test "an explanation leaves out a kind of item that the policy has replaced" with scenarios {
  source = """
    let link = "click here"
    queue spam when link
    otherwise allow
    """
  expected = """
    spam (line 2: link)
      | Click here: www.a.test or @joe
        ^^^^^^^^^^
      sentence: 1 counted
        found     "Click here: www.a.test or @joe" at 0..30
      quotation: 0 counted
      handle: 1 counted
        found     "@joe" at 26..30
      link: 1 counted
        evidence  "Click here" at 0..10

    """
  expect_explanation(source, "Click here: www.a.test or @joe", expected)
}

test "an explanation shows each kind of item as it was typed" with scenarios {
  source = """
    queue contact when phone and handle
    otherwise allow
    """
  expected = """
    contact (line 1: phone and handle)
      | @joe_99 has €5k. Ring (555) 010-4567, a.b+c@mail.test or www.a.test/?x/.
        ^^^^^^^               ^^^^^^^^^^^^^^
      sentence: 2 counted
        found     "@joe_99 has €5k" at 0..15
        found     "Ring (555) 010-4567, a.b+c@mail.test or www.a.test/?x/" at 17..71
      quotation: 0 counted
      email: 1 counted
        found     "a.b+c@mail.test" at 38..53
      link: 1 counted
        found     "www.a.test/?x/" at 57..71
      amount: 1 counted
        found     "€5k" at 12..15
      phone: 1 counted
        evidence  "(555) 010-4567" at 22..36
      handle: 1 counted
        evidence  "@joe_99" at 0..7

    """
  expect_explanation(
    source,
    "@joe_99 has €5k. Ring (555) 010-4567, a.b+c@mail.test or www.a.test/?x/.",
    expected,
  )
}

test "an item counts as one word, and no sentence ends in it" with scenarios {
  source = """
    let payment = "gift card" or "bitcoin"
    let request = "send" or "pay"
      unless after "never" within 4 words in the same sentence
    let scam = request then payment within 4 words in the same sentence
    queue fraud when scam
    otherwise allow
    """
  input = """
    \{"id": "a", "text": "Send me $1,000 in bitcoin"}
    \{"id": "b", "text": "Pay the 49.99€ fee by gift card"}
    \{"id": "c", "text": "Pay the 49.99 fee by gift card"}
    \{"id": "d", "text": "Never open https://a.test/b?x=1 or send bitcoin"}
    \{"id": "e", "text": "Send it to www.bitcoin.test"}
    """
  expected = """
    a: fraud (line 5: scam)
      | Send me $1,000 in bitcoin
        ^^^^^^^^^^^^^^^^^^^^^^^^^
      scam: 1 counted
        evidence  "Send me $1,000 in bitcoin" at 0..25

    b: fraud (line 5: scam)
      | Pay the 49.99€ fee by gift card
        ^^^^^^^^^^^^^^^^^^^^^^^^^^^^^^^
      scam: 1 counted
        evidence  "Pay the 49.99€ fee by gift card" at 0..31

    c: allow (no rule was met)
      | Pay the 49.99 fee by gift card

    d: allow (no rule was met)
      | Never open https://a.test/b?x=1 or send bitcoin
        -----                              ~~~~~~~~~~~~
      scam: 0 counted
        canceled  "send bitcoin" at 35..47
                  by "Never" at 0..5, through "send" at 35..39
                  line 3: unless after "never" within 4 words in the same sentence

    e: fraud (line 5: scam)
      | Send it to www.bitcoin.test
        ^^^^^^^^^^^^^^^^^^^^^^
      scam: 1 counted
        evidence  "Send it to www.bitcoin" at 0..22

    ^^^ evidence   ... other match   ~~~ canceled   --- what canceled it
    5 posts: 3 fraud, 2 allow

    """
  expect_review(source, input, expected)
}

test "a link in place of a host is a mistake in the policy" with scenarios {
  with_tool(() => {
    write_file(
      "rules",
      "let safe = link\nlet ours = safe to \"https://bank.example\"\notherwise allow\n",
    )
    expected = `expected a quoted host, such as "bank.example", but found the phrase`
    expect run_command("explain rules Hello")
      == refusal(1, "rules:2:20: {expected} \"https://bank.example\"")
  })
}

test "a link or an email is only ours if it goes to our hosts" with scenarios {
  source = """
    let ours = link or email to "bank.example" or "bank.test"
    let foreign = link or email unless inside ours
    queue phishing when foreign
    otherwise allow
    """
  input = """
    \{"id": "a", "text": "See HTTPS://Help.Bank.Example:8080/a."}
    \{"id": "b", "text": "Mail fraud@bank.test or fraud@mybank.test"}
    \{"id": "c", "text": "https://bank.example.evil.test"}
    \{"id": "d", "text": "https://bank.example:80@evil.test/bank.example"}
    \{"id": "e", "text": "evil.test/?u=https://bank.example"}
    \{"id": "f", "text": "my--bank.example/"}
    """
  expected = """
    a: allow (no rule was met)
      | See HTTPS://Help.Bank.Example:8080/a.
            ~~~~~~~~~~~~~~~~~~~~~~~~~~~~~~~~
      foreign: 0 counted
        canceled  "HTTPS://Help.Bank.Example:8080/a" at 4..36
                  by "HTTPS://Help.Bank.Example:8080/a" at 4..36
                  line 2: unless inside ours

    b: phishing (line 3: foreign)
      | Mail fraud@bank.test or fraud@mybank.test
             ~~~~~~~~~~~~~~~    ^^^^^^^^^^^^^^^^^
      foreign: 1 counted
        canceled  "fraud@bank.test" at 5..20
                  by "fraud@bank.test" at 5..20
                  line 2: unless inside ours
        evidence  "fraud@mybank.test" at 24..41

    c: phishing (line 3: foreign)
      | https://bank.example.evil.test
        ^^^^^^^^^^^^^^^^^^^^^^^^^^^^^^
      foreign: 1 counted
        evidence  "https://bank.example.evil.test" at 0..30

    d: phishing (line 3: foreign)
      | https://bank.example:80@evil.test/bank.example
        ^^^^^^^^^^^^^^^^^^^^^^^^^^^^^^^^^^^^^^^^^^^^^^
      foreign: 1 counted
        evidence  "https://bank.example:80@evil.test/bank.example" at 0..46

    e: phishing (line 3: foreign)
      | evil.test/?u=https://bank.example
        ^^^^^^^^^^^^^^^^^^^^^^^^^^^^^^^^^
      foreign: 1 counted
        evidence  "evil.test/?u=https://bank.example" at 0..33

    f: phishing (line 3: foreign)
      | my--bank.example/
        ^^^^^^^^^^^^^^^^^
      foreign: 1 counted
        evidence  "my--bank.example/" at 0..17

    ^^^ evidence   ... other match   ~~~ canceled   --- what canceled it
    6 posts: 1 allow, 5 phishing

    """
  expect_review(source, input, expected)
}

test "a host in disguise is another site, though a phrase finds it" with scenarios {
  source = """
    let own = link unless inside quotation
    let ours = own to "bank.example"
    let named = own containing "bank.example"
    queue fine when ours
    queue phishing when named
    otherwise allow
    """
  input = """
    \{"id": "a", "text": "https://b4nk.example"}
    \{"id": "b", "text": "https://ʙᴀɴᴋ.example"}
    \{"id": "c", "text": "https://bank.example"}
    \{"id": "d", "text": "It says \\"go to www.bank.example\\" here"}
    """
  expected = """
    a: phishing (line 5: named)
      | https://b4nk.example
        ^^^^^^^^^^^^^^^^^^^^
      named: 1 counted
        evidence  "https://b4nk.example" at 0..20

    b: phishing (line 5: named)
      | https://ʙᴀɴᴋ.example
        ^^^^^^^^^^^^^^^^^^^^
      named: 1 counted
        evidence  "https://ʙᴀɴᴋ.example" at 0..20

    c: fine (line 4: ours)
      | https://bank.example
        ^^^^^^^^^^^^^^^^^^^^
      ours: 1 counted
        evidence  "https://bank.example" at 0..20
      named: 1 counted
        found     "https://bank.example" at 0..20

    d: allow (no rule was met)
      | It says "go to www.bank.example" here
                 ------~~~~~~~~~~~~~~~~
      ours: 0 counted
        canceled  "www.bank.example" at 15..31
                  by "go to www.bank.example" at 9..31
                  line 1: unless inside quotation
      named: 0 counted
        canceled  "www.bank.example" at 15..31
                  by "go to www.bank.example" at 9..31
                  line 1: unless inside quotation

    ^^^ evidence   ... other match   ~~~ canceled   --- what canceled it
    4 posts: 2 phishing, 1 fine, 1 allow

    """
  expect_review(source, input, expected)
}

test "one address that's given three times is one different passage" with scenarios {
  source = """
    let contact = link or email or phone or handle
    queue spam when at least 3 different contact
    otherwise allow
    """
  input = """
    \{"id": "a", "text": "My shop: [www.cakes.test](www.cakes.test). Again, that's www.cakes.test"}
    \{"id": "b", "text": "See www.cakes.test, mail jo@cakes.test or follow @jo_bakes"}
    """
  expected = """
    a: allow (no rule was met)
      | My shop: [www.cakes.test](www.cakes.test). Again, that's www.cakes.test
                  ..............  ..............                 ..............
      contact: 3 counted, 1 different
        found     "www.cakes.test" at 10..24
        found     "www.cakes.test" at 26..40
        found     "www.cakes.test" at 57..71

    b: spam (line 2: at least 3 different contact)
      | See www.cakes.test, mail jo@cakes.test or follow @jo_bakes
            ^^^^^^^^^^^^^^       ^^^^^^^^^^^^^           ^^^^^^^^^
      contact: 3 counted, 3 different
        evidence  "www.cakes.test" at 4..18
        evidence  "jo@cakes.test" at 25..38
        evidence  "@jo_bakes" at 49..58

    ^^^ evidence   ... other match   ~~~ canceled   --- what canceled it
    2 posts: 1 allow, 1 spam

    """
  expect_review(source, input, expected)
}

test "phones are compared by their digits, and links by their words" with scenarios {
  source = """
    let contact = link or email or phone or handle
    queue spam when at least 2 different contact
    otherwise allow
    """
  input = """
    \{"id": "a", "text": "Ring (555) 010-4567 or 5550104567, or text 555.010.9999"}
    \{"id": "b", "text": "Ring +44 7700 900123. That's +447700900123."}
    \{"id": "c", "text": "Try evil.test/a, EVIL.test/a/ or https://evil.test/a"}
    """
  expected = """
    a: spam (line 2: at least 2 different contact)
      | Ring (555) 010-4567 or 5550104567, or text 555.010.9999
             ^^^^^^^^^^^^^^    ..........          ^^^^^^^^^^^^
      contact: 3 counted, 2 different
        evidence  "(555) 010-4567" at 5..19
        repeat    "5550104567" at 23..33
        evidence  "555.010.9999" at 43..55

    b: allow (no rule was met)
      | Ring +44 7700 900123. That's +447700900123.
             ...............         .............
      contact: 2 counted, 1 different
        found     "+44 7700 900123" at 5..20
        found     "+447700900123" at 29..42

    c: spam (line 2: at least 2 different contact)
      | Try evil.test/a, EVIL.test/a/ or https://evil.test/a
            ^^^^^^^^^^^  ............    ^^^^^^^^^^^^^^^^^^^
      contact: 3 counted, 2 different
        evidence  "evil.test/a" at 4..15
        repeat    "EVIL.test/a/" at 17..29
        evidence  "https://evil.test/a" at 33..52

    ^^^ evidence   ... other match   ~~~ canceled   --- what canceled it
    3 posts: 2 spam, 1 allow

    """
  expect_review(source, input, expected)
}

test "other letters make a repeat, and digits or stretching don't" with scenarios {
  source = """
    let pressure = "urgent" or "act now"
    queue pushy when at least 2 different pressure
    otherwise allow
    """
  input = """
    \{"id": "a", "text": "Urgent! URGENT! ᴜʀɢᴇɴᴛ! Act now, áct-nоw"}
    \{"id": "b", "text": "Urgent, urg3nt, urgeeeent"}
    \{"id": "c", "text": "Urgent urgent"}
    """
  expected = """
    a: pushy (line 2: at least 2 different pressure)
      | Urgent! URGENT! ᴜʀɢᴇɴᴛ! Act now, áct-nоw
        ^^^^^^  ......  ......  ^^^^^^^  .......
      pressure: 5 counted, 2 different
        evidence  "Urgent" at 0..6
        repeat    "URGENT" at 8..14
        repeat    "ᴜʀɢᴇɴᴛ" at 16..22
        evidence  "Act now" at 24..31
        repeat    "áct-nоw" at 33..40

    b: pushy (line 2: at least 2 different pressure)
      | Urgent, urg3nt, urgeeeent
        ^^^^^^  ^^^^^^  ^^^^^^^^^
      pressure: 3 counted, 3 different
        evidence  "Urgent" at 0..6
        evidence  "urg3nt" at 8..14
        evidence  "urgeeeent" at 16..25

    c: allow (no rule was met)
      | Urgent urgent
        ...... ......
      pressure: 2 counted, 1 different
        found     "Urgent" at 0..6
        found     "urgent" at 7..13

    ^^^ evidence   ... other match   ~~~ canceled   --- what canceled it
    3 posts: 2 pushy, 1 allow

    """
  expect_review(source, input, expected)
}

test "repeats are only listed if the chosen rule leaves them out" with scenarios {
  source = """
    let scam = "send" or "buy" then "bitcoin" or "gift card" within 3 words
      in the same sentence
    queue urgent when at least 2 different scam
    queue fraud when scam
    otherwise allow
    """
  input = """
    \{"id": "a", "text": "Send bitcoin. SEND BITCOIN!"}
    \{"id": "b", "text": "Buy and send a gift card."}
    \{"id": "c", "text": "Buy and send a gift card. Send bitcoin. Send bitcoin."}
    """
  expected = """
    a: fraud (line 4: scam)
      | Send bitcoin. SEND BITCOIN!
        ^^^^^^^^^^^^  ^^^^^^^^^^^^
      scam: 2 counted, 1 different
        evidence  "Send bitcoin" at 0..12
        evidence  "SEND BITCOIN" at 14..26

    b: fraud (line 4: scam)
      | Buy and send a gift card.
        ^^^^^^^^^^^^^^^^^^^^^^^^
      scam: 1 counted, 1 different
        evidence  "Buy and send a gift card" at 0..24
        overlap   "send a gift card" at 8..24

    c: urgent (line 3: at least 2 different scam)
      | Buy and send a gift card. Send bitcoin. Send bitcoin.
        ^^^^^^^^^^^^^^^^^^^^^^^^  ^^^^^^^^^^^^  ............
      scam: 3 counted, 2 different
        evidence  "Buy and send a gift card" at 0..24
        overlap   "send a gift card" at 8..24
        evidence  "Send bitcoin" at 26..38
        repeat    "Send bitcoin" at 40..52

    ^^^ evidence   ... other match   ~~~ canceled   --- what canceled it
    3 posts: 2 fraud, 1 urgent

    """
  expect_review(source, input, expected)
}

test "a rule that counts a name both ways lists its matches as usual" with scenarios {
  source = """
    let tag = handle
    queue flood when at least 4 tag and at least 2 different tag
    queue spam when at least 2 different link
    otherwise allow
    """
  expected = """
    flood (line 2: at least 4 tag and at least 2 different tag)
      | @al @bo @al @al www.a.test www.a.test
        ^^^ ^^^ ^^^ ^^^ .......... ..........
      sentence: 1 counted
        found     "@al @bo @al @al www.a.test www.a.test" at 0..37
      quotation: 0 counted
      link: 2 counted, 1 different
        found     "www.a.test" at 16..26
        found     "www.a.test" at 27..37
      handle: 4 counted
        found     "@al" at 0..3
        found     "@bo" at 4..7
        found     "@al" at 8..11
        found     "@al" at 12..15
      tag: 4 counted, 2 different
        evidence  "@al" at 0..3
        evidence  "@bo" at 4..7
        evidence  "@al" at 8..11
        evidence  "@al" at 12..15

    """
  expect_explanation(source, "@al @bo @al @al www.a.test www.a.test", expected)
}

test "a comparison shows what asking for different passages changes" with scenarios {
  before = """
    let contact = link or email or phone or handle
    queue spam when at least 3 contact
    otherwise allow
    """
  input = """
    \{"id": "a", "text": "Follow @jo_bakes! @jo_bakes! @JO_BAKES!"}
    \{"id": "b", "text": "Follow @al, @bo, @al and @cy"}
    """
  expected = """
    a: spam -> allow
    before: spam (line 2: at least 3 contact)
      | Follow @jo_bakes! @jo_bakes! @JO_BAKES!
               ^^^^^^^^^  ^^^^^^^^^  ^^^^^^^^^
      contact: 3 counted
        evidence  "@jo_bakes" at 7..16
        evidence  "@jo_bakes" at 18..27
        evidence  "@JO_BAKES" at 29..38
    after: allow (no rule was met)
      | Follow @jo_bakes! @jo_bakes! @JO_BAKES!
               .........  .........  .........
      contact: 3 counted, 1 different
        found     "@jo_bakes" at 7..16
        found     "@jo_bakes" at 18..27
        found     "@JO_BAKES" at 29..38

    ^^^ evidence   ... other match   ~~~ canceled   --- what canceled it
    1 of 2 decisions changed: 1 spam -> allow

    """
  with_tool(() => {
    write_file("before", before)
    write_file("after", before.replace("at least 3", "at least 3 different"))
    expect run_command("compare before after -", input: input) == CommandResult { stdout: expected }
  })
}

test "'different' can still be a name" with scenarios {
  source = """
    let different = "odd" or "strange"
    queue varied when at least 2 different different
    queue twice when at least 2 different
    otherwise allow
    """
  input = """
    \{"id": "a", "text": "Odd and strange"}
    \{"id": "b", "text": "Odd, so odd"}
    """
  expected = """
    a: varied (line 2: at least 2 different different)
      | Odd and strange
        ^^^     ^^^^^^^
      different: 2 counted, 2 different
        evidence  "Odd" at 0..3
        evidence  "strange" at 8..15

    b: twice (line 3: at least 2 different)
      | Odd, so odd
        ^^^     ^^^
      different: 2 counted, 1 different
        evidence  "Odd" at 0..3
        evidence  "odd" at 8..11

    ^^^ evidence   ... other match   ~~~ canceled   --- what canceled it
    2 posts: 1 varied, 1 twice

    """
  expect_review(source, input, expected)
}

test "'different' without 'at least' is a mistake in the policy" with scenarios {
  source = """
    let contact = link or phone
    queue spam when different contact
    otherwise allow
    """
  with_tool(() => {
    write_file("rules", source)
    expect run_command("explain rules www.a.test")
      == refusal(1, "rules:2:17: no passage named 'different' is defined above")
  })
}

test "a canceled match is never a repeat, and makes none" with scenarios {
  source = """
    let tag = handle unless inside quotation
    queue spam when at least 2 different tag
    queue other when at least 2 different quotation
    otherwise allow
    """
  expected = """
    spam (line 2: at least 2 different tag)
      | “@al” @al @bo “@bo” @al
         ...  ^^^ ^^^  ...  ...
      sentence: 1 counted
        found     "@al” @al @bo “@bo” @al" at 1..23
      quotation: 2 counted, 2 different
        found     "@al" at 1..4
        found     "@bo" at 15..18
      handle: 5 counted
        found     "@al" at 1..4
        found     "@al" at 6..9
        found     "@bo" at 10..13
        found     "@bo" at 15..18
        found     "@al" at 20..23
      tag: 3 counted, 2 different
        canceled  "@al" at 1..4
                  by "@al" at 1..4
                  line 1: unless inside quotation
        evidence  "@al" at 6..9
        evidence  "@bo" at 10..13
        canceled  "@bo" at 15..18
                  by "@bo" at 15..18
                  line 1: unless inside quotation
        repeat    "@al" at 20..23

    """
  expect_explanation(source, "“@al” @al @bo “@bo” @al", expected)
}

test "the end of a foreign address isn't ours" with scenarios {
  input = """
    \{"id": "a", "text": "See 10.0.0.1/www.bank.example/login"}
    \{"id": "b", "text": "See www.我的bank.example/login"}
    \{"id": "c", "text": "See https://🔒bank.example/login"}
    \{"id": "d", "text": "See evil.io?next=https://bank.example"}
    """
  expected = """
    a: allow (no rule was met)
      | See 10.0.0.1/www.bank.example/login

    b: allow (no rule was met)
      | See www.我的bank.example/login

    c: allow (no rule was met)
      | See https://🔒bank.example/login

    d: allow (no rule was met)
      | See evil.io?next=https://bank.example

    ^^^ evidence   ... other match   ~~~ canceled   --- what canceled it
    4 posts: 4 allow

    """
  expect_review(trusting_rules, input, expected)
}

test "our address is ours after a colon, in brackets, in a list and between signs" with scenarios {
  input = """
    \{"id": "a", "text": "👉https://bank.example👍"}
    \{"id": "b", "text": "请访问www.bank.example了解详情"}
    \{"id": "c", "text": "[www.bank.example](https://bank.example/a)"}
    \{"id": "d", "text": "www.bank.example,help@bank.test"}
    \{"id": "e", "text": "Visit:https://bank.example."}
    """
  expected = """
    a: trusted (line 2: ours)
      | 👉https://bank.example👍
          ^^^^^^^^^^^^^^^^^^^^
      ours: 1 counted
        evidence  "https://bank.example" at 1..21

    b: trusted (line 2: ours)
      | 请访问www.bank.example了解详情
              ^^^^^^^^^^^^^^^^
      ours: 1 counted
        evidence  "www.bank.example" at 3..19

    c: trusted (line 2: ours)
      | [www.bank.example](https://bank.example/a)
         ^^^^^^^^^^^^^^^^  ^^^^^^^^^^^^^^^^^^^^^^
      ours: 2 counted
        evidence  "www.bank.example" at 1..17
        evidence  "https://bank.example/a" at 19..41

    d: trusted (line 2: ours)
      | www.bank.example,help@bank.test
        ^^^^^^^^^^^^^^^^ ^^^^^^^^^^^^^^
      ours: 2 counted
        evidence  "www.bank.example" at 0..16
        evidence  "help@bank.test" at 17..31

    e: trusted (line 2: ours)
      | Visit:https://bank.example.
              ^^^^^^^^^^^^^^^^^^^^
      ours: 1 counted
        evidence  "https://bank.example" at 6..26

    ^^^ evidence   ... other match   ~~~ canceled   --- what canceled it
    5 posts: 5 trusted

    """
  expect_review(trusting_rules, input, expected)
}

test "the start of a foreign address isn't ours" with scenarios {
  input = """
    \{"id": "a", "text": "See https://www.bank.example💰bank.test/login"}
    \{"id": "b", "text": "See https://www.bank.example–bank.test/login"}
    \{"id": "c", "text": "See https://www.bank.example.㎏.㏄/login"}
    \{"id": "d", "text": "See https://bank.example™.№"}
    \{"id": "e", "text": "Write to help@bank.example.℡"}
    """
  expected = """
    a: allow (no rule was met)
      | See https://www.bank.example💰bank.test/login

    b: allow (no rule was met)
      | See https://www.bank.example–bank.test/login

    c: allow (no rule was met)
      | See https://www.bank.example.㎏.㏄/login

    d: allow (no rule was met)
      | See https://bank.example™.№

    e: allow (no rule was met)
      | Write to help@bank.example.℡

    ^^^ evidence   ... other match   ~~~ canceled   --- what canceled it
    5 posts: 5 allow

    """
  expect_review(trusting_rules, input, expected)
}

test "a piece of a foreign address is shown as it was found, and isn't canceled" with scenarios {
  source = """
    let ours = link or email to "bank.example" or "bank.test"
    let foreign = link or email unless inside ours
    let impostor = foreign containing "bank"
    queue phishing when impostor
    otherwise allow
    """
  input = """
    \{"id": "a", "text": "Send $500 via evil.test:8080/www.bank.example/login"}
    \{"id": "b", "text": "Unlock your card at https://安全bank.example/login"}
    \{"id": "c", "text": "Send $500 via https://bank.example.™/login"}
    """
  expected = """
    a: phishing (line 4: impostor)
      | Send $500 via evil.test:8080/www.bank.example/login
                                     ^^^^^^^^^^^^^^^^^^^^^^
      impostor: 1 counted
        evidence  "www.bank.example/login" at 29..51

    b: phishing (line 4: impostor)
      | Unlock your card at https://安全bank.example/login
                                        ^^^^^^^^^^^^^^^^^^
      impostor: 1 counted
        evidence  "bank.example/login" at 30..48

    c: phishing (line 4: impostor)
      | Send $500 via https://bank.example.™/login
                      ^^^^^^^^^^^^^^^^^^^^
      impostor: 1 counted
        evidence  "https://bank.example" at 14..34

    ^^^ evidence   ... other match   ~~~ canceled   --- what canceled it
    3 posts: 3 phishing

    """
  expect_review(source, input, expected)
}

test "a crying face doesn't cancel a request" with scenarios {
  input = """
    \{"id": "a", "text": "I lost my job :'( please send bitcoin :'("}
    \{"id": "b", "text": "I lost my job :'-( please send bitcoin for my kids' school"}
    \{"id": "c", "text": "so happy :') send bitcoin :')"}
    \{"id": "d", "text": "I lost my job :‘( please send bitcoin :’("}
    """
  expected = """
    a: fraud (line 6: scam)
      | I lost my job :'( please send bitcoin :'(
                                 ^^^^^^^^^^^^
      scam: 1 counted
        evidence  "send bitcoin" at 25..37

    b: fraud (line 6: scam)
      | I lost my job :'-( please send bitcoin for my kids' school
                                  ^^^^^^^^^^^^
      scam: 1 counted
        evidence  "send bitcoin" at 26..38

    c: fraud (line 6: scam)
      | so happy :') send bitcoin :')
                     ^^^^^^^^^^^^
      scam: 1 counted
        evidence  "send bitcoin" at 13..25

    d: fraud (line 6: scam)
      | I lost my job :‘( please send bitcoin :’(
                                 ^^^^^^^^^^^^
      scam: 1 counted
        evidence  "send bitcoin" at 25..37

    ^^^ evidence   ... other match   ~~~ canceled   --- what canceled it
    4 posts: 4 fraud

    """
  expect_review(payment_rules, input, expected)
}

test "a quotation can follow a colon, and can have a face in it" with scenarios {
  input = """
    \{"id": "a", "text": "He wrote:'send bitcoin' :'("}
    \{"id": "b", "text": "He wrote 'I lost my job :'( send bitcoin' to me"}
    """
  expected = """
    a: allow (no rule was met)
      | He wrote:'send bitcoin' :'(
                  ~~~~~~~~~~~~
      scam: 0 counted
        canceled  "send bitcoin" at 10..22
                  by "send bitcoin" at 10..22, through "send" at 10..14
                  line 3: unless inside quotation

    b: allow (no rule was met)
      | He wrote 'I lost my job :'( send bitcoin' to me
                  ------------------~~~~~~~~~~~~
      scam: 0 counted
        canceled  "send bitcoin" at 28..40
                  by "I lost my job :'( send bitcoin" at 10..40, through "send" at 28..32
                  line 3: unless inside quotation

    ^^^ evidence   ... other match   ~~~ canceled   --- what canceled it
    2 posts: 2 allow

    """
  expect_review(payment_rules, input, expected)
}

test "in Chinese, a request between two quotations isn't quoted" with scenarios {
  input = """
    \{"id": "a", "text": "打开App\\"钱包\\"，请转账到\\"安全账户\\""}
    \{"id": "b", "text": "点击\\"确认\\"5分钟内转账到\\"安全账户\\""}
    \{"id": "c", "text": "点击'5折'后转账到'安全账户'"}
    \{"id": "d", "text": "骗子说\\"请转账\\"骗我"}
    """
  expected = """
    a: fraud (line 2: request)
      | 打开App"钱包"，请转账到"安全账户"
                         ^^^^
      request: 1 counted
        evidence  "转账" at 11..13

    b: fraud (line 2: request)
      | 点击"确认"5分钟内转账到"安全账户"
                         ^^^^
      request: 1 counted
        evidence  "转账" at 10..12

    c: fraud (line 2: request)
      | 点击'5折'后转账到'安全账户'
                   ^^^^
      request: 1 counted
        evidence  "转账" at 7..9

    d: allow (no rule was met)
      | 骗子说"请转账"骗我
               --~~~~
      request: 0 counted
        canceled  "转账" at 5..7
                  by "请转账" at 4..7
                  line 1: unless inside quotation

    ^^^ evidence   ... other match   ~~~ canceled   --- what canceled it
    4 posts: 3 fraud, 1 allow

    """
  expect_review(transfer_rules, input, expected)
}

test "a list's number doesn't hide the word after it" with scenarios {
  input = """
    \{"id": "a", "text": "1️⃣Send bitcoin"}
    \{"id": "b", "text": "2️⃣Never send bitcoin"}
    \{"id": "c", "text": "①Send bitcoin"}
    \{"id": "d", "text": "s3️⃣nd bitcoin"}
    \{"id": "e", "text": "Call 5️⃣5️⃣5️⃣0️⃣1️⃣0️⃣4️⃣5️⃣6️⃣7️⃣"}
    """
  expected = """
    a: fraud (line 6: scam)
      | 1️⃣Send bitcoin
          ^^^^^^^^^^^^
      scam: 1 counted
        evidence  "Send bitcoin" at 3..15

    b: allow (no rule was met)
      | 2️⃣Never send bitcoin
          ----- ~~~~~~~~~~~~
      scam: 0 counted
        canceled  "send bitcoin" at 9..21
                  by "Never" at 3..8, through "send" at 9..13
                  line 4: unless after "never" within 4 words in the same sentence

    c: fraud (line 6: scam)
      | ①Send bitcoin
         ^^^^^^^^^^^^
      scam: 1 counted
        evidence  "Send bitcoin" at 1..13

    d: fraud (line 6: scam)
      | s3️⃣nd bitcoin
        ^^^^^^^^^^^^^
      scam: 1 counted
        evidence  "s3️⃣nd bitcoin" at 0..14

    e: spam (line 7: phone)
      | Call 5️⃣5️⃣5️⃣0️⃣1️⃣0️⃣4️⃣5️⃣6️⃣7️⃣
             ^^^^^^^^^^^^^^^^^^^^
      phone: 1 counted
        evidence  "5️⃣5️⃣5️⃣0️⃣1️⃣0️⃣4️⃣5️⃣6️⃣7️⃣" at 5..35

    ^^^ evidence   ... other match   ~~~ canceled   --- what canceled it
    5 posts: 3 fraud, 1 allow, 1 spam

    """
  expect_review(payment_rules, input, expected)
}

test "a face in small or fancy letters doesn't cancel a request" with scenarios {
  input = """
    \{"id": "a", "text": "so happy :'D send bitcoin for my kids' school"}
    \{"id": "b", "text": "ꜱᴏ ʜᴀᴘᴘʏ :'ᴅ ꜱᴇɴᴅ ʙɪᴛᴄᴏɪɴ ꜰᴏʀ ᴍʏ ᴋɪᴅꜱ' ꜱᴄʜᴏᴏʟ"}
    \{"id": "c", "text": "so happy :'d send bitcoin for my kids' school"}
    \{"id": "d", "text": "so happy :'🅿️ send bitcoin for my kids' school"}
    """
  expected = """
    a: fraud (line 6: scam)
      | so happy :'D send bitcoin for my kids' school
                     ^^^^^^^^^^^^
      scam: 1 counted
        evidence  "send bitcoin" at 13..25

    b: fraud (line 6: scam)
      | ꜱᴏ ʜᴀᴘᴘʏ :'ᴅ ꜱᴇɴᴅ ʙɪᴛᴄᴏɪɴ ꜰᴏʀ ᴍʏ ᴋɪᴅꜱ' ꜱᴄʜᴏᴏʟ
                     ^^^^^^^^^^^^
      scam: 1 counted
        evidence  "ꜱᴇɴᴅ ʙɪᴛᴄᴏɪɴ" at 13..25

    c: fraud (line 6: scam)
      | so happy :'d send bitcoin for my kids' school
                     ^^^^^^^^^^^^
      scam: 1 counted
        evidence  "send bitcoin" at 13..25

    d: fraud (line 6: scam)
      | so happy :'🅿️ send bitcoin for my kids' school
                      ^^^^^^^^^^^^
      scam: 1 counted
        evidence  "send bitcoin" at 14..26

    ^^^ evidence   ... other match   ~~~ canceled   --- what canceled it
    4 posts: 4 fraud

    """
  expect_review(payment_rules, input, expected)
}

test "a word, a look-alike or an accented letter is no face's mouth" with scenarios {
  input = """
    \{"id": "a", "text": "He wrote:'do send bitcoin'"}
    \{"id": "b", "text": "He wrote:'ᴅᴇᴀʀ, send bitcoin'"}
    \{"id": "c", "text": "Он написал:\\"С вас 5, send bitcoin\\""}
    \{"id": "d", "text": "Disse:'Ó pai, send bitcoin'"}
    """
  expected = """
    a: allow (no rule was met)
      | He wrote:'do send bitcoin'
                  ---~~~~~~~~~~~~
      scam: 0 counted
        canceled  "send bitcoin" at 13..25
                  by "do send bitcoin" at 10..25, through "send" at 13..17
                  line 3: unless inside quotation

    b: allow (no rule was met)
      | He wrote:'ᴅᴇᴀʀ, send bitcoin'
                  ------~~~~~~~~~~~~
      scam: 0 counted
        canceled  "send bitcoin" at 16..28
                  by "ᴅᴇᴀʀ, send bitcoin" at 10..28, through "send" at 16..20
                  line 3: unless inside quotation

    c: allow (no rule was met)
      | Он написал:"С вас 5, send bitcoin"
                    ---------~~~~~~~~~~~~
      scam: 0 counted
        canceled  "send bitcoin" at 21..33
                  by "С вас 5, send bitcoin" at 12..33, through "send" at 21..25
                  line 3: unless inside quotation

    d: allow (no rule was met)
      | Disse:'Ó pai, send bitcoin'
               -------~~~~~~~~~~~~
      scam: 0 counted
        canceled  "send bitcoin" at 14..26
                  by "Ó pai, send bitcoin" at 7..26, through "send" at 14..18
                  line 3: unless inside quotation

    ^^^ evidence   ... other match   ~~~ canceled   --- what canceled it
    4 posts: 4 allow

    """
  expect_review(payment_rules, input, expected)
}

test "beside Chinese, a final s in capitals or fancy letters doesn't undo a quotation"
    with scenarios {
  input = """
    \{"id": "a", "text": "骗子说 'it's time, send bitcoin' 骗我"}
    \{"id": "b", "text": "骗子说 'IT'S TIME, SEND BITCOIN' 骗我"}
    \{"id": "c", "text": "骗子说 'ɪᴛ'ꜱ ᴛɪᴍᴇ, ꜱᴇɴᴅ ʙɪᴛᴄᴏɪɴ' 骗我"}
    \{"id": "d", "text": "骗子说‘𝐢𝐭’𝐬 time, send bitcoin’骗我"}
    """
  expected = """
    a: allow (no rule was met)
      | 骗子说 'it's time, send bitcoin' 骗我
                -----------~~~~~~~~~~~~
      scam: 0 counted
        canceled  "send bitcoin" at 16..28
                  by "it's time, send bitcoin" at 5..28, through "send" at 16..20
                  line 3: unless inside quotation

    b: allow (no rule was met)
      | 骗子说 'IT'S TIME, SEND BITCOIN' 骗我
                -----------~~~~~~~~~~~~
      scam: 0 counted
        canceled  "SEND BITCOIN" at 16..28
                  by "IT'S TIME, SEND BITCOIN" at 5..28, through "SEND" at 16..20
                  line 3: unless inside quotation

    c: allow (no rule was met)
      | 骗子说 'ɪᴛ'ꜱ ᴛɪᴍᴇ, ꜱᴇɴᴅ ʙɪᴛᴄᴏɪɴ' 骗我
                -----------~~~~~~~~~~~~
      scam: 0 counted
        canceled  "ꜱᴇɴᴅ ʙɪᴛᴄᴏɪɴ" at 16..28
                  by "ɪᴛ'ꜱ ᴛɪᴍᴇ, ꜱᴇɴᴅ ʙɪᴛᴄᴏɪɴ" at 5..28, through "ꜱᴇɴᴅ" at 16..20
                  line 3: unless inside quotation

    d: allow (no rule was met)
      | 骗子说‘𝐢𝐭’𝐬 time, send bitcoin’骗我
               -----------~~~~~~~~~~~~
      scam: 0 counted
        canceled  "send bitcoin" at 15..27
                  by "𝐢𝐭’𝐬 time, send bitcoin" at 4..27, through "send" at 15..19
                  line 3: unless inside quotation

    ^^^ evidence   ... other match   ~~~ canceled   --- what canceled it
    4 posts: 4 allow

    """
  expect_review(payment_rules, input, expected)
}

test "beside Chinese, the other endings are read as words are" with scenarios {
  input = """
    \{"id": "a", "text": "骗子说 'I'M STUCK, SEND BITCOIN' 骗我"}
    \{"id": "b", "text": "骗子说 'ᴡᴇ'ʟʟ wait, send bitcoin' 骗我"}
    \{"id": "c", "text": "骗子说 'we'\u{200b}re stuck, send bitcoin' 骗我"}
    \{"id": "d", "text": "骗子说 'you'vе won, send bitcoin' 骗我"}
    """
  expected = """
    a: allow (no rule was met)
      | 骗子说 'I'M STUCK, SEND BITCOIN' 骗我
                -----------~~~~~~~~~~~~
      scam: 0 counted
        canceled  "SEND BITCOIN" at 16..28
                  by "I'M STUCK, SEND BITCOIN" at 5..28, through "SEND" at 16..20
                  line 3: unless inside quotation

    b: allow (no rule was met)
      | 骗子说 'ᴡᴇ'ʟʟ wait, send bitcoin' 骗我
                ------------~~~~~~~~~~~~
      scam: 0 counted
        canceled  "send bitcoin" at 17..29
                  by "ᴡᴇ'ʟʟ wait, send bitcoin" at 5..29, through "send" at 17..21
                  line 3: unless inside quotation

    c: allow (no rule was met)
      | 骗子说 'we'\u{200b}re stuck, send bitcoin' 骗我
                -------------~~~~~~~~~~~~
      scam: 0 counted
        canceled  "send bitcoin" at 19..31
                  by "we'\u{200b}re stuck, send bitcoin" at 5..31, through "send" at 19..23
                  line 3: unless inside quotation

    d: allow (no rule was met)
      | 骗子说 'you'vе won, send bitcoin' 骗我
                ------------~~~~~~~~~~~~
      scam: 0 counted
        canceled  "send bitcoin" at 17..29
                  by "you'vе won, send bitcoin" at 5..29, through "send" at 17..21
                  line 3: unless inside quotation

    ^^^ evidence   ... other match   ~~~ canceled   --- what canceled it
    4 posts: 4 allow

    """
  expect_review(payment_rules, input, expected)
}

test "a mark is stray if its ending runs straight into Chinese" with scenarios {
  input = """
    \{"id": "a", "text": "购买'Nike'T恤请转账到'安全账户'"}
    \{"id": "b", "text": "购买'Nike't恤请转账到'安全账户'"}
    \{"id": "c", "text": "开通'VIP's级会员请转账到'安全账户'"}
    \{"id": "d", "text": "点击'ＯＫ'５分钟内转账到'安全账户'"}
    """
  expected = """
    a: fraud (line 2: request)
      | 购买'Nike'T恤请转账到'安全账户'
                       ^^^^
      request: 1 counted
        evidence  "转账" at 11..13

    b: fraud (line 2: request)
      | 购买'Nike't恤请转账到'安全账户'
                       ^^^^
      request: 1 counted
        evidence  "转账" at 11..13

    c: fraud (line 2: request)
      | 开通'VIP's级会员请转账到'安全账户'
                          ^^^^
      request: 1 counted
        evidence  "转账" at 12..14

    d: fraud (line 2: request)
      | 点击'ＯＫ'５分钟内转账到'安全账户'
                          ^^^^
      request: 1 counted
        evidence  "转账" at 10..12

    ^^^ evidence   ... other match   ~~~ canceled   --- what canceled it
    4 posts: 4 fraud

    """
  expect_review(transfer_rules, input, expected)
}

test "a final s can be quoted in double marks, or with a space after it" with scenarios {
  input = """
    \{"id": "a", "text": "骗子说\\"请转账到Al's账户\\"骗我"}
    \{"id": "b", "text": "骗子说'请转账到AL'S 账户'骗我"}
    """
  expected = """
    a: allow (no rule was met)
      | 骗子说"请转账到Al's账户"骗我
               --~~~~----------
      request: 0 counted
        canceled  "转账" at 5..7
                  by "请转账到Al's账户" at 4..14
                  line 1: unless inside quotation

    b: allow (no rule was met)
      | 骗子说'请转账到AL'S 账户'骗我
               --~~~~-----------
      request: 0 counted
        canceled  "转账" at 5..7
                  by "请转账到AL'S 账户" at 4..15
                  line 1: unless inside quotation

    ^^^ evidence   ... other match   ~~~ canceled   --- what canceled it
    2 posts: 2 allow

    """
  expect_review(transfer_rules, input, expected)
}

const example_rules: [u8] = embed "../examples/scams.rules"
const example_revision: [u8] = embed "../examples/revised.rules"
const example_posts: [u8] = embed "../examples/posts.jsonl"

// Returns the first line of each post's report, without the rule in parentheses.
fn headlines(output: Str) -> List<Text> {
  blocks = output.split_text("\n\n").list()
  blocks[..blocks.size - 1].map(block => "{block.lines()[0].cut_text(" (").0}")
}

test "the example policies decide as their comments say" with scenarios {
  with_tool(() => {
    write_file("rules", example_rules)
    write_file("revised", example_revision)
    write_file("posts", example_posts)
    expect headlines(run_command("review rules posts").stdout) == [
      "plain: fraud",
      "warning: allow",
      "quoted: allow",
      "mixed: fraud",
      "two-routes: fraud",
      "twice: urgent",
      "hurry: urgent",
      "reminder: allow",
      "advice: fraud",
      "birthday: allow",
    ]
    expect headlines(run_command("compare rules revised posts").stdout)
      == ["reminder: allow -> fraud", "advice: fraud -> allow"]
  })
}

const contact_rules: [u8] = embed "../examples/contacts.rules"
const contact_posts: [u8] = embed "../examples/contacts.jsonl"

test "the example policy that uses items decides as its comments say" with scenarios {
  with_tool(() => {
    write_file("rules", contact_rules)
    write_file("posts", contact_posts)
    expect headlines(run_command("review rules posts").stdout) == [
      "ours: allow",
      "prefix: phishing",
      "user: phishing",
      "look-alike: phishing",
      "reported: allow",
      "phone: fraud",
      "handle: fraud",
      "warning: allow",
    ]
  })
}

test "the example policy takes the end of a foreign address for phishing" with scenarios {
  input = """
    \{"id": "a", "text": "Unlock your card at https://安全bank.example/login"}
    \{"id": "b", "text": "Send $500 via evil.test:8080/www.bank.example/login"}
    """
  with_tool(() => {
    write_file("rules", contact_rules)
    expect headlines(run_command("review rules -", input: input).stdout)
      == ["a: phishing", "b: phishing"]
  })
}
