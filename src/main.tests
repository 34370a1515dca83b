// Tests the commands themselves, and the examples. A rule's own tests are in the file that's named
// for it, even those that run a command.
import server/scenarios { CommandResult, run_command, start_command, write_file }
import ./tool { refusal, sample_posts }

const rules = """
  let request = "send" or "buy" unless after "never" within 1 word
  let scam = request then "gift card" within 2 words unless inside quotation
  let pressure = "now"
  queue urgent when at least 2 scam and pressure
  queue fraud when scam
  otherwise allow
  """

fn with_tool(scene: fn()) {
  scenarios.run(main, autostart: false, files: [("rules", rules), ("posts", sample_posts)], scene)
}

test "a review shows each post's queue, evidence and canceled matches" with scenarios {
  expected = """
    mixed: fraud (line 5: scam)
      | Néver send a gift card. Buy, send a Ｇ1ft card now
        ----- ~~~~~~~~~~~~~~~~  ^^^^^^^^^^^^^^^^^^^^^^ ...
      scam: 1 counted
        canceled  "send a gift card" at 6..22
                  by "Néver" at 0..5, through "send" at 6..10
                  line 1: unless after "never" within 1 word
        evidence  "Buy, send a Ｇ1ft card" at 24..45
        overlap   "send a Ｇ1ft card" at 29..45
      pressure: 1 counted
        found     "now" at 46..49

    quoted: allow (no rule was met)
      | He said “buy a gift card”
                 ~~~~~~~~~~~~~~~
      scam: 0 counted
        canceled  "buy a gift card" at 9..24
                  by "buy a gift card" at 9..24
                  line 2: unless inside quotation

    ^^^ evidence   ... other match   ~~~ canceled   --- what canceled it
    2 posts: 1 fraud, 1 allow

    """
  with_tool(() => {
    expect run_command("review rules posts") == CommandResult { stdout: expected }
    expect run_command("review rules -", input: sample_posts) == CommandResult { stdout: expected }
    expect run_command("review rules -") == CommandResult { stdout: "0 posts\n" }
  })
}

test "a comparison shows the changed decisions, with the evidence on each side" with scenarios {
  expected = """
    quoted: allow -> fraud
    before: allow (no rule was met)
      | He said “buy a gift card”
                 ~~~~~~~~~~~~~~~
      scam: 0 counted
        canceled  "buy a gift card" at 9..24
                  by "buy a gift card" at 9..24
                  line 2: unless inside quotation
    after: fraud (line 5: scam)
      | He said “buy a gift card”
                 ^^^^^^^^^^^^^^^
      scam: 1 counted
        evidence  "buy a gift card" at 9..24

    ^^^ evidence   ... other match   ~~~ canceled   --- what canceled it
    1 of 2 decisions changed: 1 allow -> fraud

    """
  with_tool(() => {
    write_file("revised", rules.replace(" unless inside quotation", ""))
    expect run_command("compare rules revised posts") == CommandResult { stdout: expected }
  })
}

test "other evidence or another rule for the same queue isn't a change" with scenarios {
  with_tool(() => {
    write_file("revised", "let a = \"card now\"\nqueue fraud when a\notherwise allow")
    expect run_command("compare rules revised posts")
      == CommandResult { stdout: "0 of 2 decisions changed\n" }
  })
}

test "an explanation shows every named passage, even one that found nothing" with scenarios {
  expected = """
    fraud (line 5: scam)
      | Hi. Buy a gift card
            ^^^^^^^^^^^^^^^
      sentence: 2 counted
        found     "Hi" at 0..2
        found     "Buy a gift card" at 4..19
      quotation: 0 counted
      request: 1 counted
        found     "Buy" at 4..7
      scam: 1 counted
        evidence  "Buy a gift card" at 4..19
      pressure: 0 counted

    """
  with_tool(() => {
    expect run_command("explain rules 'Hi. Buy a gift card'") == CommandResult { stdout: expected }
  })
}

test "a terminal gets color, unless NO_COLOR is set" with scenarios {
  with_tool(() => {
    expect run_command("review rules posts", has_terminal: true).stdout.contains("\u{1b}[1;31mBuy")
    expect not run_command("NO_COLOR=1 review rules posts", has_terminal: true).stdout.has(0x1b)
  })
}

test "a post can't send commands to the terminal, or forge a line" with scenarios {
  with_tool(() => {
    post = `{"id": "a\nb\u001b[2J", "text": "send\n\u001b\u202e gift card"}`
    output = run_command("review rules -", input: post).stdout
    expect output.starts_with("a b\u{fffd}[2J: fraud")
    expect output.contains("\"send \u{fffd}\u{fffd} gift card\" at 0..17")
    expect output.chars.all(character => character == '\n' or not character.is_unsafe_to_print())
  })
}

test "no command prints a control character, wherever it came from" with scenarios {
  text = "send\u{1b} {"x".repeat(100)} \u{202e}card"
  command = each("review first posts", "compare first rules posts", "explain first '{text}'")
  with_tool(() => {
    write_file(
      "first",
      """
        let a = "send" then "card" within 1 word
        let b = "card" unless after "\u{1b}send"
        queue q when a and b
        otherwise o
        """,
    )
    write_file("posts", `{"id": "\u001b", "text": "send\u001b ` + "x".repeat(100) + ` \u202ecard"}`)
    output = run_command(command).stdout
    expect output.contains("send\u{fffd}") and output.contains("\u{fffd}card")
    expect output.chars.all(character => character == '\n' or not character.is_unsafe_to_print())
  })
}

test "a passage of over 100 bytes is shortened in the list, but not in the post" with scenarios {
  with_tool(() => {
    longest = "send {"é".repeat(42)}x gift card"
    expect run_command("explain rules '{longest}'").stdout
      .contains("evidence  \"{longest}\" at 0..58")

    output = run_command("explain rules 'send {"é".repeat(43)} gift card'").stdout
    expect output.contains("  | send {"é".repeat(43)} gift card\n")
    expect output.contains(
      "evidence  \"send {"é".repeat(22)} […] {"é".repeat(10)} gift card\" at 0..58"
    )
  })
}

test "a decision gives each threshold of its rule" with scenarios {
  with_tool(() => {
    output = run_command("explain rules 'Buy a gift card now. Send a gift card'").stdout
    expect output.lines()[0] == "urgent (line 4: at least 2 scam and pressure)"
  })
}

test "a bad file is refused with its line, and nothing is reviewed" with scenarios {
  with_tool(() => {
    write_file("bad", "\u{feff}let a = \"é\"\nlet b = \"é\" or c")
    expect run_command("review bad posts")
      == refusal(1, "bad:2:16: no passage named 'c' is defined above")
    expect run_command("review rules -", input: sample_posts + "\n" + `{"id": "mixed", "text": ""}`)
      == refusal(1, "-:4: line 1 has the same id")
    expect run_command("review rules -", input: `{"id": "a"}`)
      == refusal(1, `-:1: "text": is needed`)
    expect run_command("review rules missing") == refusal(2, "\"missing\": no such file or folder")
    expect run_command("compare rules missing posts")
      == refusal(2, "\"missing\": no such file or folder")
    expect run_command("review rules").exit_code == 2
  })
}

test "a reader that goes away ends the tool with 141" with scenarios {
  with_tool(() => {
    process = start_command("review rules posts")
    process.close_output()
    expect process.wait_for_exit(1m) == 141
  })
}

const example_rules: [u8] = embed "../examples/scams.rules"
const example_revision: [u8] = embed "../examples/revised.rules"
const example_posts: [u8] = embed "../examples/posts.jsonl"

// Returns the first line of each post's report, without the rule in parentheses.
fn headlines(output: Str) -> List<Text> {
  blocks = output.split_text("\n\n").list()
  blocks[..blocks.size - 1].map(block => "{block.lines()[0].cut_text(" (").0}")
}

test "the example policies decide as their comments say" with scenarios {
  with_tool(() => {
    write_file("rules", example_rules)
    write_file("revised", example_revision)
    write_file("posts", example_posts)
    expect headlines(run_command("review rules posts").stdout) == [
      "plain: fraud",
      "warning: allow",
      "quoted: allow",
      "mixed: fraud",
      "two-routes: fraud",
      "twice: urgent",
      "hurry: urgent",
      "reminder: allow",
      "advice: fraud",
      "birthday: allow",
    ]
    expect headlines(run_command("compare rules revised posts").stdout)
      == ["reminder: allow -> fraud", "advice: fraud -> allow"]
  })
}

const contact_rules: [u8] = embed "../examples/contacts.rules"
const contact_posts: [u8] = embed "../examples/contacts.jsonl"

test "the example policy that uses items decides as its comments say" with scenarios {
  with_tool(() => {
    write_file("rules", contact_rules)
    write_file("posts", contact_posts)
    expect headlines(run_command("review rules posts").stdout) == [
      "ours: allow",
      "prefix: phishing",
      "user: phishing",
      "look-alike: phishing",
      "reported: allow",
      "phone: fraud",
      "handle: fraud",
      "warning: allow",
    ]
  })
}

test "the example policy takes the end of a foreign address for phishing" with scenarios {
  input = """
    \{"id": "a", "text": "Unlock your card at https://安全bank.example/login"}
    \{"id": "b", "text": "Send $500 via evil.test:8080/www.bank.example/login"}
    """
  with_tool(() => {
    write_file("rules", contact_rules)
    expect headlines(run_command("review rules -", input: input).stdout)
      == ["a: phishing", "b: phishing"]
  })
}

const readme: [u8] = embed "../README.md"
const first_rules: [u8] = embed "../examples/first.rules"
const first_post: [u8] = embed "../examples/first.jsonl"

test "README.md shows its first policy, post and output whole" with scenarios {
  with_tool(() => {
    write_file("rules", first_rules)
    write_file("posts", first_post)
    output = run_command("review rules posts").stdout
    expect output.starts_with("p1: fraud")
    for shown in [first_rules.utf8_lossy(), first_post.utf8_lossy(), output] {
      lines = shown.lines().map(line => if line.is_empty() { "\n" } else { "    {line}\n" })
      expect readme.contains(":\n\n{lines.join("")}\n")
    }
  })
}
