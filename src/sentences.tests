import server/scenarios
import ./tool { expect_explanation }

test "a sentence runs through abbreviations and decimals" with scenarios {
  source = """
    let ask = sentence containing "send" containing "cash"
    let card = "gift card" overlapping "card number"
    queue fraud when ask
    otherwise allow
    """
  text = "Ask Dr. Lee, e.g. today. Send 3.50 in cash! Gift card number?"
  expected = """
    fraud (line 3: ask)
      | Ask Dr. Lee, e.g. today. Send 3.50 in cash! Gift card number?
                                 ^^^^^^^^^^^^^^^^^
      sentence: 3 counted
        found     "Ask Dr. Lee, e.g. today" at 0..23
        found     "Send 3.50 in cash" at 25..42
        found     "Gift card number" at 44..60
      quotation: 0 counted
      ask: 1 counted
        evidence  "Send 3.50 in cash" at 25..42
      card: 1 counted
        found     "Gift card" at 44..53

    """
  expect_explanation(source, text, expected)
}
