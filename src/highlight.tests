import ./evidence
import ./policy
import ./review { review }

fn drawn(text: Str, has_color: Bool = false) -> List<Text> {
  rules = policy.parse("""
    let scam = "gift card" unless after "no" within 1 word
    queue fraud when scam
    otherwise allow
    """)
  post = Post(text)
  draw(post, evidence.groups(rules, review(rules, post)), has_color).lines().map(line => "{line}")
}

test "underlines line up with wide, combining and invisible characters" {
  expect drawn("💰 No ｇｉｆｔ card, e\u{301}h? (gi\u{200b}ft ca\u{301}rd)") == [
    "  | 💰 No ｇｉｆｔ card, e\u{301}h? (gi\u{200b}ft ca\u{301}rd)",
    "       -- ~~~~~~~~~~~~~       ^^^^^^^^^",
  ]
}

test "a passage is underlined on each line that it reaches" {
  expect drawn("a\tgift\r\ncard\n\n^^^")
    == ["  | a gift", "      ^^^^", "  | card", "    ^^^^", "  |", "  | ^^^"]
}

test "a long line wraps at a space, and a long word wherever it has to" {
  expect drawn("x".repeat(70) + " gift card")
    == ["  | {"x".repeat(70)} gift", "{" ".repeat(75)}^^^^^", "  | card", "    ^^^^"]
  expect drawn("x".repeat(80)) == ["  | {"x".repeat(76)}", "  | xxxx"]
}

expect drawn("") == ["  |"]
expect drawn("a gift card!", has_color: true)[0] == "  | a \u{1b}[1;31mgift card\u{1b}[0m!"
