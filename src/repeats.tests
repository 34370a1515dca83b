import server/scenarios { CommandResult, run_command, write_file }
import ./spans { span }
import ./spelling
import ./tool { expect_explanation, expect_review, with_policy }

fn said(text: Str) -> Text {
  post = Post(text)
  wording(post, span(0, post.words.size))
}

test "case, accents, punctuation, invisible characters and other letters say the same" {
  text = each("ACT NOW", "áct-nоw", "a\u{200b}ct. (Now!)", "𝐚𝐜𝐭 ｎｏｗ", "ᴀᴄᴛ 🅽🅾🆆", "αct\nnow")
  expect said(text) == said("act now")
}

test "digits, signs and stretched letters are read as they're typed" {
  (one, other) = each(
    ("b4nk.example", "bank.example"),
    ("c@sh", "cash"),
    ("ca$h", "cash"),
    ("urgeeeent", "urgent"),
    ("urgeeeent", "urgeeent"),
    ("$5", "5"),
  )
  expect said(one) != said(other)
}

test "the words have to be the same ones, in the same order" {
  (one, other) = each(
    ("act now", "now act"),
    ("act now", "actnow"),
    ("a bc", "ab c"),
    ("now", "now now"),
    ("evil.test/a", "https://evil.test/a"),
    ("$1,000", "$1000"),
    ("010-4567", "0104567"),
  )
  expect said(one) != said(other)
}

test "a whole phone is one word of its digits" {
  phone = each("(555) 010-4567", "555.010.4567", "+555 0104567", "＋５５５ ０１０ 456\u{200b}7")
  expect said(phone) == "5550104567\n"
  expect said("Ring {phone} or @al, or {phone} now")
    == "ring\n5550104567\nor\nal\nor\n5550104567\nnow\n"
}

test "a phone keeps the digits of its own script" { expect said("٥٥٥ ٠١٠ ٤٥٦٧") == "٥٥٥٠١٠٤٥٦٧\n" }

test "a part of a phone is read as its words" {
  post = Post("+44 7700 900123 or 555 010 4567, 555 010 9999")
  expect wording(post, span(0, 3)) == "+\n44\n7700\n"
  expect wording(post, span(1, 4)) == "44\n7700\n900123\n"
  expect wording(post, span(2, 10)) == "7700\n900123\nor\n5550104567\n555\n010\n"
}

test "no character puts a line break in a spelling" {
  for code in 0..0x20000 {
    if Char.of(u32(code)) is some(character) {
      expect not spelling.normalize("{character}").has('\n')
    }
  }
}

expect leave_out(Post(""), []).is_empty()

test "the first of the passages that say the same is kept" {
  post = Post("a b A c B a")
  expect leave_out(post, [span(0, 1), span(0, 2), span(1, 2), span(2, 3), span(3, 4), span(4, 5)])
    == [span(0, 1), span(0, 2), span(1, 2), span(3, 4)]
}

// `words` are the fragment's own, and `digits` is what it says if it's a whole phone.
table Fragment | typed: Str       | words: Str      | digits: Str? {
  enclosed     | "(555) 010-4567" | "555 010 4567"  | "5550104567"
  run          | "5550104567"     | "5550104567"    | "5550104567"
  plus         | "+5550 104567"   | "+ 5550 104567" | "5550104567"
  other        | "555.010.9999"   | "555 010 9999"  | "5550109999"
  short        | "010-4567"       | "010 4567"      | none
  amount       | "$5550104567"    | "$ 5550104567"  | none
  link         | "A.com/555"      | "a com 555"     | none
  word         | "á"              | "a"             | none
}

// The model is told where the phones are, and shares no code with the program.
fn model_words(fragments: [Fragment], passage: Span) -> List<Text> {
  var all = List<Text>(), start = 0
  for fragment in fragments {
    words = fragment.words.words().list()
    end = start + words.size
    if fragment.digits is some(digits) and passage.start <= start and end <= passage.end {
      all.push(digits)
    } else {
      for at, word in words {
        if passage.start <= start + at < passage.end { all.push(word) }
      }
    }

    start = end
  }

  all
}

type Fragments = List<Fragment> where it.size <= 6

test "every passage of a post with phones is a repeat just if the model says so" (
  fragments: Fragments,
) {
  post = Post(fragments.map(each => each.typed).join("; "))
  var passages = List<Span>()
  for start in 0..post.words.size {
    for end in start + 1..=post.words.size { passages.push(span(start, end)) }
  }

  by_model = passages.map(passage => model_words(fragments, passage))
  var firsts = List<Span>()
  for at, passage in passages {
    if not by_model[..at].has(by_model[at]) { firsts.push(passage) }
  }

  expect leave_out(post, passages) == firsts
}

test "one address that's given three times is one different passage" with scenarios {
  source = """
    let contact = link or email or phone or handle
    queue spam when at least 3 different contact
    otherwise allow
    """
  input = """
    \{"id": "a", "text": "My shop: [www.cakes.test](www.cakes.test). Again, that's www.cakes.test"}
    \{"id": "b", "text": "See www.cakes.test, mail jo@cakes.test or follow @jo_bakes"}
    """
  expected = """
    a: allow (no rule was met)
      | My shop: [www.cakes.test](www.cakes.test). Again, that's www.cakes.test
                  ..............  ..............                 ..............
      contact: 3 counted, 1 different
        found     "www.cakes.test" at 10..24
        found     "www.cakes.test" at 26..40
        found     "www.cakes.test" at 57..71

    b: spam (line 2: at least 3 different contact)
      | See www.cakes.test, mail jo@cakes.test or follow @jo_bakes
            ^^^^^^^^^^^^^^       ^^^^^^^^^^^^^           ^^^^^^^^^
      contact: 3 counted, 3 different
        evidence  "www.cakes.test" at 4..18
        evidence  "jo@cakes.test" at 25..38
        evidence  "@jo_bakes" at 49..58

    ^^^ evidence   ... other match   ~~~ canceled   --- what canceled it
    2 posts: 1 allow, 1 spam

    """
  expect_review(source, input, expected)
}

test "phones are compared by their digits, and links by their words" with scenarios {
  source = """
    let contact = link or email or phone or handle
    queue spam when at least 2 different contact
    otherwise allow
    """
  input = """
    \{"id": "a", "text": "Ring (555) 010-4567 or 5550104567, or text 555.010.9999"}
    \{"id": "b", "text": "Ring +44 7700 900123. That's +447700900123."}
    \{"id": "c", "text": "Try evil.test/a, EVIL.test/a/ or https://evil.test/a"}
    """
  expected = """
    a: spam (line 2: at least 2 different contact)
      | Ring (555) 010-4567 or 5550104567, or text 555.010.9999
             ^^^^^^^^^^^^^^    ..........          ^^^^^^^^^^^^
      contact: 3 counted, 2 different
        evidence  "(555) 010-4567" at 5..19
        repeat    "5550104567" at 23..33
        evidence  "555.010.9999" at 43..55

    b: allow (no rule was met)
      | Ring +44 7700 900123. That's +447700900123.
             ...............         .............
      contact: 2 counted, 1 different
        found     "+44 7700 900123" at 5..20
        found     "+447700900123" at 29..42

    c: spam (line 2: at least 2 different contact)
      | Try evil.test/a, EVIL.test/a/ or https://evil.test/a
            ^^^^^^^^^^^  ............    ^^^^^^^^^^^^^^^^^^^
      contact: 3 counted, 2 different
        evidence  "evil.test/a" at 4..15
        repeat    "EVIL.test/a/" at 17..29
        evidence  "https://evil.test/a" at 33..52

    ^^^ evidence   ... other match   ~~~ canceled   --- what canceled it
    3 posts: 2 spam, 1 allow

    """
  expect_review(source, input, expected)
}

test "other letters make a repeat, and digits or stretching don't" with scenarios {
  source = """
    let pressure = "urgent" or "act now"
    queue pushy when at least 2 different pressure
    otherwise allow
    """
  input = """
    \{"id": "a", "text": "Urgent! URGENT! ᴜʀɢᴇɴᴛ! Act now, áct-nоw"}
    \{"id": "b", "text": "Urgent, urg3nt, urgeeeent"}
    \{"id": "c", "text": "Urgent urgent"}
    """
  expected = """
    a: pushy (line 2: at least 2 different pressure)
      | Urgent! URGENT! ᴜʀɢᴇɴᴛ! Act now, áct-nоw
        ^^^^^^  ......  ......  ^^^^^^^  .......
      pressure: 5 counted, 2 different
        evidence  "Urgent" at 0..6
        repeat    "URGENT" at 8..14
        repeat    "ᴜʀɢᴇɴᴛ" at 16..22
        evidence  "Act now" at 24..31
        repeat    "áct-nоw" at 33..40

    b: pushy (line 2: at least 2 different pressure)
      | Urgent, urg3nt, urgeeeent
        ^^^^^^  ^^^^^^  ^^^^^^^^^
      pressure: 3 counted, 3 different
        evidence  "Urgent" at 0..6
        evidence  "urg3nt" at 8..14
        evidence  "urgeeeent" at 16..25

    c: allow (no rule was met)
      | Urgent urgent
        ...... ......
      pressure: 2 counted, 1 different
        found     "Urgent" at 0..6
        found     "urgent" at 7..13

    ^^^ evidence   ... other match   ~~~ canceled   --- what canceled it
    3 posts: 2 pushy, 1 allow

    """
  expect_review(source, input, expected)
}

test "repeats are only listed if the chosen rule leaves them out" with scenarios {
  source = """
    let scam = "send" or "buy" then "bitcoin" or "gift card" within 3 words
      in the same sentence
    queue urgent when at least 2 different scam
    queue fraud when scam
    otherwise allow
    """
  input = """
    \{"id": "a", "text": "Send bitcoin. SEND BITCOIN!"}
    \{"id": "b", "text": "Buy and send a gift card."}
    \{"id": "c", "text": "Buy and send a gift card. Send bitcoin. Send bitcoin."}
    """
  expected = """
    a: fraud (line 4: scam)
      | Send bitcoin. SEND BITCOIN!
        ^^^^^^^^^^^^  ^^^^^^^^^^^^
      scam: 2 counted, 1 different
        evidence  "Send bitcoin" at 0..12
        evidence  "SEND BITCOIN" at 14..26

    b: fraud (line 4: scam)
      | Buy and send a gift card.
        ^^^^^^^^^^^^^^^^^^^^^^^^
      scam: 1 counted, 1 different
        evidence  "Buy and send a gift card" at 0..24
        overlap   "send a gift card" at 8..24

    c: urgent (line 3: at least 2 different scam)
      | Buy and send a gift card. Send bitcoin. Send bitcoin.
        ^^^^^^^^^^^^^^^^^^^^^^^^  ^^^^^^^^^^^^  ............
      scam: 3 counted, 2 different
        evidence  "Buy and send a gift card" at 0..24
        overlap   "send a gift card" at 8..24
        evidence  "Send bitcoin" at 26..38
        repeat    "Send bitcoin" at 40..52

    ^^^ evidence   ... other match   ~~~ canceled   --- what canceled it
    3 posts: 2 fraud, 1 urgent

    """
  expect_review(source, input, expected)
}

test "a rule that counts a name both ways lists its matches as usual" with scenarios {
  source = """
    let tag = handle
    queue flood when at least 4 tag and at least 2 different tag
    queue spam when at least 2 different link
    otherwise allow
    """
  expected = """
    flood (line 2: at least 4 tag and at least 2 different tag)
      | @al @bo @al @al www.a.test www.a.test
        ^^^ ^^^ ^^^ ^^^ .......... ..........
      sentence: 1 counted
        found     "@al @bo @al @al www.a.test www.a.test" at 0..37
      quotation: 0 counted
      link: 2 counted, 1 different
        found     "www.a.test" at 16..26
        found     "www.a.test" at 27..37
      handle: 4 counted
        found     "@al" at 0..3
        found     "@bo" at 4..7
        found     "@al" at 8..11
        found     "@al" at 12..15
      tag: 4 counted, 2 different
        evidence  "@al" at 0..3
        evidence  "@bo" at 4..7
        evidence  "@al" at 8..11
        evidence  "@al" at 12..15

    """
  expect_explanation(source, "@al @bo @al @al www.a.test www.a.test", expected)
}

test "a comparison shows what asking for different passages changes" with scenarios {
  before = """
    let contact = link or email or phone or handle
    queue spam when at least 3 contact
    otherwise allow
    """
  input = """
    \{"id": "a", "text": "Follow @jo_bakes! @jo_bakes! @JO_BAKES!"}
    \{"id": "b", "text": "Follow @al, @bo, @al and @cy"}
    """
  expected = """
    a: spam -> allow
    before: spam (line 2: at least 3 contact)
      | Follow @jo_bakes! @jo_bakes! @JO_BAKES!
               ^^^^^^^^^  ^^^^^^^^^  ^^^^^^^^^
      contact: 3 counted
        evidence  "@jo_bakes" at 7..16
        evidence  "@jo_bakes" at 18..27
        evidence  "@JO_BAKES" at 29..38
    after: allow (no rule was met)
      | Follow @jo_bakes! @jo_bakes! @JO_BAKES!
               .........  .........  .........
      contact: 3 counted, 1 different
        found     "@jo_bakes" at 7..16
        found     "@jo_bakes" at 18..27
        found     "@JO_BAKES" at 29..38

    ^^^ evidence   ... other match   ~~~ canceled   --- what canceled it
    1 of 2 decisions changed: 1 spam -> allow

    """
  with_policy(before, () => {
    write_file("after", before.replace("at least 3", "at least 3 different"))
    expect run_command("compare rules after -", input: input) == CommandResult { stdout: expected }
  })
}

test "a canceled match is never a repeat, and makes none" with scenarios {
  source = """
    let tag = handle unless inside quotation
    queue spam when at least 2 different tag
    queue other when at least 2 different quotation
    otherwise allow
    """
  expected = """
    spam (line 2: at least 2 different tag)
      | “@al” @al @bo “@bo” @al
         ...  ^^^ ^^^  ...  ...
      sentence: 1 counted
        found     "@al” @al @bo “@bo” @al" at 1..23
      quotation: 2 counted, 2 different
        found     "@al" at 1..4
        found     "@bo" at 15..18
      handle: 5 counted
        found     "@al" at 1..4
        found     "@al" at 6..9
        found     "@bo" at 10..13
        found     "@bo" at 15..18
        found     "@al" at 20..23
      tag: 3 counted, 2 different
        canceled  "@al" at 1..4
                  by "@al" at 1..4
                  line 1: unless inside quotation
        evidence  "@al" at 6..9
        evidence  "@bo" at 10..13
        canceled  "@bo" at 15..18
                  by "@bo" at 15..18
                  line 1: unless inside quotation
        repeat    "@al" at 20..23

    """
  expect_explanation(source, "“@al” @al @bo “@bo” @al", expected)
}

test "a decision says 'different', even for a threshold of 1" with scenarios {
  with_policy("queue q when at least 1 different link and at least 1 link otherwise o", () => {
    expect run_command("explain rules a.com").stdout.lines()[0]
      == "q (line 1: at least 1 different link and link)"
  })
}
