import server/scenarios { run_command }
import ./tokens { Mistake }
import ./tool { expect_review, refusal, with_policy }

fn mistake(source: Str) -> Text {
  _ = parse(source) catch Mistake(e) { return "{e.offset}: {e.message}" }
  "none"
}

test "a policy has its passages, its rules in order and a fallback" {
  policy = parse("""
    let a = "a"
    let b = a  # Another name for it.
    queue urgent when at least 2 a and b
    queue later when quotation
    otherwise allow
    """)
  expect policy.passages.map(each => each.name)
    == ["sentence", "quotation", "email", "link", "amount", "phone", "handle", "a", "b"]
  expect policy.rules == [
    Rule {
      queue: "urgent",
      line: 3,
      thresholds: [Threshold { passage: 7, at_least: 2 }, Threshold { passage: 8, at_least: 1 }],
    },
    Rule { queue: "later", line: 4, thresholds: [Threshold { passage: 1, at_least: 1 }] },
  ]
  expect policy.fallback == "allow"
}

test "a mistake says where it is" {
  expect mistake("")
    == "0: expected 'let', 'queue' or a final 'otherwise QUEUE', but found the end of the policy"
  expect mistake("otherwise a queue b when sentence")
    == "12: expected the policy to end after its 'otherwise', but found 'queue'"
  expect mistake(`let a = "a" let a = "b"`) == "16: 'a' is already defined"
  expect mistake(`let near = "a"`) == "4: expected a name for the passage, but found 'near'"
  expect mistake("queue q when a") == "13: no passage named 'a' is defined above"
  expect mistake("queue q when at least 0 sentence") == "22: every post would meet a threshold of 0"
}

test "a policy can take an item's name once, and no other built-in's" {
  name = each("email", "link", "amount", "phone", "handle")
  expect mistake("let {name} = {name} otherwise o") == "none"
  expect mistake("let {name} = sentence let {name} = sentence")
    == "{20 + name.size}: '{name}' is already defined"
  expect mistake(`let sentence = "a"`) == "4: 'sentence' is already defined"
  expect mistake(`let quotation = "a"`) == "4: 'quotation' is already defined"
}

test "a policy that has 'to' as a name is still read" {
  expect mistake(`let to = link let a = to to "a.test" queue to when to otherwise to`) == "none"
}

test "'different' asks for different passages only if a name follows it" {
  policy = parse("""
    let different = "a"
    queue a when at least 2 different link and at least 3 different different
    queue b when at least 2 different and different
    queue c when at least 2 different
    let to = different
    queue d when at least 1 different to and at least 2 different
    queue different when at least 2 different
    otherwise different
    """)
  expect policy.rules.map(rule => rule.thresholds.map(each => (each.passage, each.is_different)))
    == [
      [(3, true), (7, true)],
      [(7, false), (7, false)],
      [(7, false)],
      [(8, true), (7, false)],
      [(7, false)],
    ]
}

test "'different' comes only between 'at least N' and a name" {
  unknown = "no passage named 'different' is defined above"
  expect mistake("queue q when different link") == "13: {unknown}"
  expect mistake("queue q when at least 2 different") == "24: {unknown}"
  expect mistake(`queue q when at least 2 different "a"`) == "24: {unknown}"
  expect mistake("queue q when at least 2 different different link") == "34: {unknown}"
  expect mistake("let a = different link") == "8: {unknown}"
  expect mistake("queue q when at least different link")
    == "22: expected a number, but found 'different'"
  expect mistake("queue q when at least 0 different link")
    == "22: every post would meet a threshold of 0"
}

test "a keyword can't be a name" {
  for word in "let queue when otherwise and at or then with unless within in".words() {
    expect mistake("let {word} = sentence")
      == "4: expected a name for the passage, but found '{word}'"
  }
}

test "a phrase between other quotation marks is refused" {
  mark = each("“", "”", "‘", "'")
  expect mistake("let a = {mark}x{mark}")
    == "8: put a phrase between straight double quotation marks"
}

test "a damaged policy is parsed or refused, without a panic" {
  var source = `let a = "x" or ("é" with "z" within 2 words in the same sentence) unless inside `
    + `quotation queue q when at least 2 a and a and at least 2 different a otherwise o`
  expect mistake(source) == "none"
  characters = source.char_list()
  replacement = each("", " ", "\"", "(", ")", "#", "9", "é")
  for at in 0..characters.size {
    before = characters[..at].map(character => "{character}").join("")
    after = characters[at + 1..].map(character => "{character}").join("")
    _ = mistake(before + replacement)
    _ = mistake(before + replacement + after)
  }
}

test "'different' can still be a name" with scenarios {
  source = """
    let different = "odd" or "strange"
    queue varied when at least 2 different different
    queue twice when at least 2 different
    otherwise allow
    """
  input = """
    \{"id": "a", "text": "Odd and strange"}
    \{"id": "b", "text": "Odd, so odd"}
    """
  expected = """
    a: varied (line 2: at least 2 different different)
      | Odd and strange
        ^^^     ^^^^^^^
      different: 2 counted, 2 different
        evidence  "Odd" at 0..3
        evidence  "strange" at 8..15

    b: twice (line 3: at least 2 different)
      | Odd, so odd
        ^^^     ^^^
      different: 2 counted, 1 different
        evidence  "Odd" at 0..3
        evidence  "odd" at 8..11

    ^^^ evidence   ... other match   ~~~ canceled   --- what canceled it
    2 posts: 1 varied, 1 twice

    """
  expect_review(source, input, expected)
}

test "'different' without 'at least' is a mistake in the policy" with scenarios {
  source = """
    let contact = link or phone
    queue spam when different contact
    otherwise allow
    """
  with_policy(source, () => {
    expect run_command("explain rules www.a.test")
      == refusal(1, "rules:2:17: no passage named 'different' is defined above")
  })
}
