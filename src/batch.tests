import server/scenarios { run_command }
import ./tool { expect_review, payment_rules, refusal, sample_posts, with_policy }

// What an export may write in a string, and how each reads by itself.
table Unit     | written: Str | alone: Str {
  high         | `\ud83d`     | "\u{fffd}"
  capital_high | `\uD83D`     | "\u{fffd}"
  low          | `\udcb0`     | "\u{fffd}"
  escape       | `\u00e9`     | "é"
  backslash    | `\\`         | `\`
  quote        | `\"`         | `"`
  digits       | "ud83d"      | "ud83d"
  emoji        | "💰"         | "💰"
}

fn expect_reading(units: [Unit]) {
  var text = "", at = 0
  while at < units.size {
    is_pair = units[at..] is [:high | :capital_high, :low, ..]
    text.add(if is_pair { "💰" } else { units[at].alone })
    at += if is_pair { 2 } else { 1 }
  }

  line = `{"text": "` + units.map(unit => unit.written).join("") + `", "id": "\ud83d\udcb0"}`
  expect parse(line) == [Entry { id: "💰", text }]
}

test "a text that's cut anywhere keeps its pairs, and has U+FFFD for each half" (
  units: List<Unit>,
) {
  for cut in 0..=units.size {
    expect_reading(units[..cut])
    expect_reading(units[cut..])
  }
}

test "every half is read in a text, refused in an id and ignored in another field" {
  for code in 0xd800..=0xdfff {
    half = "\\u{code.hex(4)}"
    expect parse(`{"id": "a", "text": "x_y", "bio": "_"}`.replace("_", half))
      == [Entry { id: "a", text: "x\u{fffd}y" }]
    expect parse(`{"text": "_", "id": "a_"}`.replace("_", half)) fails BadLine { line: 1, .. }
  }
}

test "another field is ignored even if it's repeated" {
  text = each(`\ufffd`, `\ud83d`)
  expect parse(`{"text": "_", "id": "a", "n": 1, "n": 2}`.replace("_", text))
    == [Entry { id: "a", text: "\u{fffd}" }]
}

fn refusal_of(line: Str) -> Text? {
  _ = parse(line) catch bad { return bad.message }
  none
}

test "a bad line gets the same refusal when its text has a half" {
  line = each(
    `{"text": "_"}`,
    `{"text": "_", "id": ""}`,
    `{"text": "_", "id": 7}`,
    `{"text": ["_"], "id": "a"}`,
    `{"text": null, "id": "a", "bio": "_"}`,
    `{"id": "a", "bio": "_"}`,
    `{"text": "_", "id": "a", "text": "b"}`,
    `{"text": "_", "id": "a", "id": "b"}`,
    `{"text": "_", "id": "a", "n": NaN}`,
    `{"text": "_", "id": "a",}`,
    `{"text": "_", "id": "a"} // note`,
    `{"text": "_\ude0", "id": "a"}`,
    `{"id": "a", "text": "_`,
  )
  expected = refusal_of(line.replace("_", `\ufffd`))
  expect expected is not none and refusal_of(line.replace("_", `\ud83d`)) == expected
}

test "a comparison refuses a repeated id, and counts blank lines to say where" with scenarios {
  input = """
    \{"id": "a", "text": "one"}

    \{"id": "a", "text": "two"}
    """
  with_policy("queue seen when link\notherwise allow\n", () => {
    expect run_command("compare rules rules -", input: input)
      == refusal(1, "-:3: line 1 has the same id")
  })
}

test "half of an emoji is one code point in a post's text" with scenarios {
  input = """
    \{"id": "a", "text": "\\ude00 \\ud83d\\udcb0 send bitcoin \\ud83d"}
    \{"id": "b", "text": "Type \\\\ud83d here"}
    """
  expected = """
    a: fraud (line 6: scam)
      | \u{fffd} 💰 send bitcoin \u{fffd}
             ^^^^^^^^^^^^
      scam: 1 counted
        evidence  "send bitcoin" at 4..16

    b: allow (no rule was met)
      | Type \\ud83d here

    ^^^ evidence   ... other match   ~~~ canceled   --- what canceled it
    2 posts: 1 fraud, 1 allow

    """
  expect_review(payment_rules, input, expected)
}

test "half of an emoji in an id refuses the batch" with scenarios {
  input = `{"id": "a", "text": "send bitcoin"}` + "\n" + `{"id": "b\ud83d", "text": "Hello"}`
  with_policy(payment_rules, () => {
    expect run_command("review rules -", input: input)
      == refusal(1, `-:2: "*": has half of a surrogate pair`)
  })
}

test "one bad line refuses the batch, whichever command reads it" with scenarios {
  command = each("review rules -", "compare rules rules -")
  line =
    each(`{"id": "", "text": "a"}`, `{"id": 7, "text": "a"}`, `{"id": "a", "text": "a"} x`, "[]")
  with_policy(payment_rules, () => {
    result = run_command(command, input: sample_posts.replace("\n", "\r\n") + "\r\n" + line)
    expect result.exit_code == 1 and result.stdout == ""
    expect result.stderr.starts_with("passages: -:4: ")
  })
}

test "a byte-order mark makes no difference to a batch" with scenarios {
  batch = each("", "\r\n", sample_posts, "\r\n" + sample_posts)
  with_policy(payment_rules, () => {
    expect run_command("review rules -", input: "\u{feff}" + batch)
      == run_command("review rules -", input: batch)
  })
}
