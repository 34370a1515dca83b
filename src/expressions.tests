import tasks
import server/scenarios { run_command }
import ./post { Post }
import ./tokens { Mistake }
import ./tool { expect_review, refusal, with_policy }

// Returns the passages that an expression finds, with a "~" before each that was canceled.
fn found(expression: Str, text: Str) -> List<Text> {
  var parser = Parser("x = {expression}")
  parser.definition()
  expect parser.tokens.peek().kind == :end
  post = Post(text)
  results = parser.search.run(post)
  results.of(parser.passages[parser.passages.size - 1].step).all.map(each => {
    if each.cause is none { "{post.typed(each.span)}" } else { "~{post.typed(each.span)}" }
  })
}

fn mistake(expression: Str) -> Text {
  _ = found(expression, "") catch Mistake(e) { return e.message }
  "none"
}

expect found(`"a" or "b c" or ("b" then "c" within 0 words)`, "a b c") == ["a", "b c"]
expect found(`"a" then "b" within 1 word`, "b a x b, a x x b") == ["a x b"]
expect found(`"a" with "b" within 1 word`, "b a x b") == ["b a", "a x b"]
expect found(`"a" with "a" within 5 words`, "a").is_empty()
expect found(`"a" then "b" within 5 words in the same sentence`, "a. b a b") == ["a b"]
expect found(`sentence containing "a" containing "b"`, "a x. b x a. b") == ["b x a"]
expect found(`"a" inside quotation`, `a "A" a`) == ["A"]
expect found(`"a b" overlapping "b c"`, "a b, A b c") == ["A b"]
expect found(`"a" before "b"`, "A. x x b a") == ["A"]
expect found(`"a" unless near "b" in the same sentence`, "a x b A. á") == ["~a", "~A", "á"]

test "'or' binds tightest, and the rest apply from left to right" {
  expect found(`"a" or "b" then "c" or "d" within 0 words`, "a d b c") == ["a d", "b c"]
  expect found(`"a" unless after "no" within 0 words inside quotation`, `no a "no A á"`)
    == ["~A", "á"]
}

// The model's posts are too short to show this.
test "a placement with no distance has no limit, and a large distance is exact" {
  text = "a {"x ".repeat(1000)}b"
  expect found(`"a" before "b"`, text) == ["a"]
  expect found(`"b" unless after "a" in the same sentence`, text) == ["~b"]
  expect found(`"a" near "b" within 1000 words`, text) == ["a"]
  expect found(`"a" near "b" within 999 words`, text).is_empty()
}

fn count_within(max_bytes: Int, expression: Str, text: Str) -> Int {
  tasks.isolated(limits: tasks.Limits { memory: max_bytes }, () => found(expression, text).size)
}

test "a short post with many routes to each passage takes little memory" {
  pair = `("a" then "a" within 20 words)`
  four = "({pair} then {pair} within 20 words)"
  expect count_within(32 << 20, "{four} then {four} within 20 words", "a ".repeat(120)) == 6441
}

// Joins this many "a"s, half of them on each side.
fn nested(operator: Str, count: Int) -> Text {
  if count == 1 { return `"a"` }
  "({nested(operator, count / 2)} {operator} {nested(operator, count - count / 2)} within 20 words)"
}

test "however joins are nested, memory goes by the passages and not by the routes to them" {
  (operator, left, right) = (each("then", "with"), each(1, 2, 4), each(1, 2, 4))
  expression = "{nested(operator, left)} then {nested(operator, right)} within 20 words"

  // There's a passage of each size from the tightest to the loosest, wherever it fits.
  var passages = 0
  for size in left + right..=min(21 * (left + right) - 20, 100) { passages += 101 - size }
  expect count_within(4096 * passages, expression, "a ".repeat(100)) == passages
}

test "an exception can have an exception" {
  rule = `"pay" unless after ("never" unless before "mind" within 0 words) within 2 words`
  expect found(rule, "never pay, but never mind: PAY") == ["~pay", "PAY"]
}

test "a mistake says what to write" {
  expect mistake(`"a" then "b"`) == "'then' needs a distance, such as 'within 5 words'"
  expect mistake(`"a" near "b"`) == "'near' needs 'within N words', 'in the same sentence' or both"
  expect mistake(`"a" inside "b" within 1 word`)
    == "'inside' can't have a distance or a sentence limit"
  expect mistake(`"a" unless "b"`)
    == `expected inside, containing, overlapping, before, after or near, but found the phrase "b"`
  expect mistake(`"a" then "b" within 1 word or "c"`)
    == "use parentheses to show what this 'or' applies to"
  expect mistake(`"a" or x`) == "no passage named 'x' is defined above"
  expect mistake(`"!"`) == "this phrase has no words, and punctuation is ignored"
  expect mistake(`("a"`) == "expected ')', but found the end of the policy"
  expect mistake(`"a" near "b" within 99999999999999999999 words`) == "this number is too large"
  expect mistake("(".repeat(600)) == "parentheses nest too deeply here, so give a part its own name"
}

test "only before, after and near take a limit" {
  word = each("inside", "containing", "overlapping")
  limit = each("within 1 word", "in the same sentence")
  expect mistake("sentence {word} sentence {limit}")
    == "'{word}' can't have a distance or a sentence limit"
}

expect mistake(`"a" near "b" within few words`) == "expected a number, but found 'few'"
expect mistake(`"a" near "b" within 9000000000000000000 words`) == "this number is too large"
expect mistake(`"a" or`) == "expected a phrase, a name or '(', but found the end of the policy"

test "parentheses nest 499 deep, and no deeper" {
  expect found("(".repeat(499) + `"a"` + ")".repeat(499), "a") == ["a"]
  expect mistake("(".repeat(500) + `"a"` + ")".repeat(500))
    == "parentheses nest too deeply here, so give a part its own name"
}

test "an item is one word toward any distance" {
  item = each("x.y@z.test", "https://x.test/y?z", "$1,000.50", "+1 (555) 010-4567", "@x_y_z")
  text = "a {item} {item} b"
  for rule in [`"a" before "b"`, `"b" after "a"`, `"a" near "b"`, `"a" then "b"`, `"b" with "a"`] {
    expect found("{rule} within 2 words in the same sentence", text).size == 1
    expect found("{rule} within 1 word", text).is_empty()
  }
}

test "what's between two passages of an item is one word, even if one of them is in it" {
  text = each("a x.com/y/b", "x.com/a/y/z b", "x.com/a/y/z/b")
  expect found(`"a" before "b" within 1 word`, text) == ["a"]
  expect found(`"a" before "b" within 0 words`, text).is_empty()
}

expect found(`"a" then "b" within 0 words`, "x.com/a/b x.com/a b.com") == ["a/b", "a b"]

test "'to' keeps the passages that are just a link or an email, and go to one of its hosts" {
  text = "www.a.test, b@A.test, c.test/ www.d.test @a.test a.test. Www.a.test"
  expect found(`link or email or handle to "a.test" or "C.Test"`, text)
    == ["www.a.test", "b@A.test", "c.test/", "Www.a.test"]
  expect found(`"a.test" to "a.test"`, text).is_empty()
  expect found(`sentence to "a.test"`, text) == ["Www.a.test"]
}

test "'to' applies from left to right, and a canceled match stays canceled" {
  text = "“www.a.test www.b.test” go a.test/"
  expect found(`link unless inside quotation to "a.test"`, text) == ["~www.a.test", "a.test/"]
  expect found(`link to "a.test" unless inside quotation`, text) == ["~www.a.test", "a.test/"]
  expect found(`"go" then link within 0 words to "a.test"`, text).is_empty()
  expect found(`"go" then (link to "a.test") within 0 words`, text) == ["go a.test/"]
}

test "a policy's host in other letters is another site" {
  text = "www.bank.example www.ʙᴀɴᴋ.example www.bänk.example www.BÄNK.example"
  expect found(`link to "ʙᴀɴᴋ.example" or "Bänk.example"`, text)
    == ["www.ʙᴀɴᴋ.example", "www.bänk.example"]
}

test "only quoted hosts can follow 'to'" {
  expected = `expected a quoted host, such as "bank.example", but found`
  for host in [
    "",
    "bank",
    "a.test.",
    ".a.test",
    "a..test",
    " a.test",
    "a.test/",
    "a.test:80",
    "*.a.test",
    "a@b.test",
    "a_b.test",
    "1.2.3.4",
    "a.-test",
    "ca$h.test",
    "\u{200b}a.test",
    "a.test\u{200b}",
  ] {
    expect mistake(`link to "` + host + `"`) == "{expected} the phrase \"{host}\""
  }

  expect mistake("link to") == "{expected} the end of the policy"
  expect mistake(`link to ("a.test")`) == "{expected} '('"
  expect mistake(`link to "a.test" or email`) == "{expected} 'email'"
}

test "'with' and 'near' look both ways, and a canceled denial cancels nothing" with scenarios {
  source = """
    let denial = "never" or "don't" unless before "forget" within 0 words
    let request = "send" unless after denial within 3 words
    let scam = request with "bitcoin" within 2 words
    let hurried = scam near "urgent" in the same sentence
    queue urgent when hurried
    queue fraud when scam
    otherwise allow
    """
  input = """
    \{"id": "a", "text": "Bitcoin only, so send it. Urgent!"}
    \{"id": "b", "text": "Don't forget to send bitcoin"}
    \{"id": "c", "text": "Urgent: send bitcoin"}
    \{"id": "d", "text": "Don't send bitcoin"}
    """
  expected = """
    a: fraud (line 6: scam)
      | Bitcoin only, so send it. Urgent!
        ^^^^^^^^^^^^^^^^^^^^^
      scam: 1 counted
        evidence  "Bitcoin only, so send" at 0..21

    b: fraud (line 6: scam)
      | Don't forget to send bitcoin
                        ^^^^^^^^^^^^
      scam: 1 counted
        evidence  "send bitcoin" at 16..28

    c: urgent (line 5: hurried)
      | Urgent: send bitcoin
                ^^^^^^^^^^^^
      scam: 1 counted
        found     "send bitcoin" at 8..20
      hurried: 1 counted
        evidence  "send bitcoin" at 8..20

    d: allow (no rule was met)
      | Don't send bitcoin
        ----- ~~~~~~~~~~~~
      scam: 0 counted
        canceled  "send bitcoin" at 6..18
                  by "Don't" at 0..5, through "send" at 6..10
                  line 2: unless after denial within 3 words

    ^^^ evidence   ... other match   ~~~ canceled   --- what canceled it
    4 posts: 2 fraud, 1 urgent, 1 allow

    """
  expect_review(source, input, expected)
}

test "a link in place of a host is a mistake in the policy" with scenarios {
  source = "let safe = link\nlet ours = safe to \"https://bank.example\"\notherwise allow\n"
  with_policy(source, () => {
    expected = `expected a quoted host, such as "bank.example", but found the phrase`
    expect run_command("explain rules Hello")
      == refusal(1, "rules:2:20: {expected} \"https://bank.example\"")
  })
}
