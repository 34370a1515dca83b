import server/scenarios
import ./endings { apostrophe_endings }
import ./outlines { quotations_of }
import ./tool { expect_review, transfer_rules }

// What may be on either side of a mark in a text that has no spaces.
const mark_neighbors: List<Text> = ["的", "App", "5"]

test "with no spaces, the words between two quotations aren't quoted, whatever touches the marks" {
  set_time_limit(120s)
  (opening, closing) = each((`"`, `"`), ("'", "'"), ("‘", "’"), ("“", "”"), ("“", `"`), ("'", "’"))
  (second_opening, second_closing) = each((`"`, `"`), ("'", "'"), ("‘", "’"))
  var firsts = List<Text>(), seconds = List<Text>()
  for outside in mark_neighbors + ["", "，", "：", " "] {
    for inside in mark_neighbors {
      firsts.push("{outside}{opening}{inside}")
      seconds.push("{outside}{second_opening}{inside}")
    }
  }

  for first in firsts {
    for inside in mark_neighbors + ["！"] {
      for outside in mark_neighbors + ["，"] {
        for second in seconds {
          text = "{first}{inside}{closing}{outside}转账{second}{second_closing}"
          expect (text, quotations_of(text).filter(each => each.contains("转账"))) == (text, [])
        }
      }
    }
  }
}

test "a stray mark that ends a phrase leaves the next ones in doubt, until another ends one" {
  mark = each(`"`, "'")
  expect quotations_of("钱包{mark} 骗子说{mark}请转账{mark}骗我").is_empty()
  expect quotations_of("钱包{mark} 好{mark} 骗子说{mark}请转账{mark}骗我") == ["请转账"]
}

expect quotations_of(`Open App"💰"then pay me"💰"`).is_empty()
expect quotations_of(`Click "OK"then pay me for a 5" screen`).is_empty()

test "with no spaces, a quotation is still found where its marks are clear" {
  for text in [
    `骗子说"请转账"骗我`,
    `骗子说'请转账'骗我`,
    `点击"OK"，骗子说"请转账"骗我`,
    `打开App"钱包"，骗子说"请转账"骗我`,
    `打开App"Wallet"。骗子说："请转账"`,
    `买5"屏幕，骗子说“请转账”骗我`,
    `买5"屏幕，骗子说'请转账'骗我`,
    `买5"屏幕 "请转账" 骗我`,
    "买5\"屏幕\n\n骗子说\"请转账\"骗我",
    `骗子说“请转账到"ABC"账户”骗我`,
    `骗子说'don't worry请转账到Al's 账户'骗我`,
    `骗子说"don't worry请转账到Al's账户"骗我`,
  ] {
    expect (text, quotations_of(text).any(each => each.contains("请转账"))) == (text, true)
  }
}

test "in Chinese, a request between two quotations isn't quoted" with scenarios {
  input = """
    \{"id": "a", "text": "打开App\\"钱包\\"，请转账到\\"安全账户\\""}
    \{"id": "b", "text": "点击\\"确认\\"5分钟内转账到\\"安全账户\\""}
    \{"id": "c", "text": "点击'5折'后转账到'安全账户'"}
    \{"id": "d", "text": "骗子说\\"请转账\\"骗我"}
    """
  expected = """
    a: fraud (line 2: request)
      | 打开App"钱包"，请转账到"安全账户"
                         ^^^^
      request: 1 counted
        evidence  "转账" at 11..13

    b: fraud (line 2: request)
      | 点击"确认"5分钟内转账到"安全账户"
                         ^^^^
      request: 1 counted
        evidence  "转账" at 10..12

    c: fraud (line 2: request)
      | 点击'5折'后转账到'安全账户'
                   ^^^^
      request: 1 counted
        evidence  "转账" at 7..9

    d: allow (no rule was met)
      | 骗子说"请转账"骗我
               --~~~~
      request: 0 counted
        canceled  "转账" at 5..7
                  by "请转账" at 4..7
                  line 1: unless inside quotation

    ^^^ evidence   ... other match   ~~~ canceled   --- what canceled it
    4 posts: 3 fraud, 1 allow

    """
  expect_review(transfer_rules, input, expected)
}

expect quotations_of("购买'Nike'T-shirt请转账到'安全账户'").is_empty()

test "with no spaces, a mark that passes for an apostrophe doesn't quote what's between quotations" {
  set_time_limit(120s)
  (opening, closing) = each(("'", "'"), ("‘", "’"), ("'", "’"), ("‘", "'"))
  var firsts = List<Text>(), seconds = List<Text>()
  for ending in apostrophe_endings + ["T", "S"] {
    for rest in ["恤", " 恤", "-shirt", "，", "💰"] {
      firsts.push("买{opening}Nike{closing}{ending}{rest}")
      firsts.push("买Nike{opening}{ending}{rest}{closing}")
    }
  }

  for before in mark_neighbors + ["，", "：", " "] {
    for inside in mark_neighbors {
      for after in mark_neighbors + ["", "，", " ", "，再转账到'银行'", "再转账到'银行'。"] {
        seconds.push("{before}'{inside}'{after}")
      }
    }
  }

  for first in firsts {
    for second in seconds {
      text = "{first}请转账{second}"
      expect (text, quotations_of(text).filter(each => each.contains("转账"))) == (text, [])
    }
  }
}

test "an ending costs no quotation if the marks pair, or if its closing mark is plain" {
  for text in [
    "骗子说'IT'S TIME请转账'骗我",
    "骗子说'IT'S TIME请转账'骗我，I'M SAD",
    "I'M SAD，骗子说'请转账'还说'快点'骗我",
    "骗子说'IT'S TIME请转账'，骗我买'Nike'T恤",
    "骗子说'IT'S TIME请转账'还说'快点'。骗我买'Nike'T恤",
    "骗子说'IT'S TIME'，还说'请转账'骗我买'Nike'T恤",
    "骗子说'IT'S TIME请转账'骗我买5\"屏幕",
    "骗子说‘IT’S TIME请转账’骗我买'Nike'T恤",
    "骗子说'请转账'骗我，I'M SAD，买'Nike'T恤",
  ] {
    expect (text, quotations_of(text).any(each => each.contains("请转账"))) == (text, true)
  }
}

expect quotations_of("so 'IT'S TIME'💰 for the kids' sake") == ["IT'S TIME"]

test "a single mark that's left over keeps a request alive" with scenarios {
  input = """
    \{"id": "a", "text": "购买'Nike'T-shirt请转账到'安全账户'"}
    \{"id": "b", "text": "骗子说'it's time请转账'骗我"}
    \{"id": "c", "text": "骗子说'it's time请转账'骗我买'Nike'T恤"}
    \{"id": "d", "text": "骗子说'it's time请转账'，骗我买'Nike'T恤"}
    \{"id": "e", "text": "骗子说「请转账」骗我"}
    """
  expected = """
    a: fraud (line 2: request)
      | 购买'Nike'T-shirt请转账到'安全账户'
                           ^^^^
      request: 1 counted
        evidence  "转账" at 16..18

    b: allow (no rule was met)
      | 骗子说'it's time请转账'骗我
               -----------~~~~
      request: 0 counted
        canceled  "转账" at 14..16
                  by "it's time请转账" at 4..16
                  line 1: unless inside quotation

    c: fraud (line 2: request)
      | 骗子说'it's time请转账'骗我买'Nike'T恤
                          ^^^^
      request: 1 counted
        evidence  "转账" at 14..16

    d: allow (no rule was met)
      | 骗子说'it's time请转账'，骗我买'Nike'T恤
               -----------~~~~
      request: 0 counted
        canceled  "转账" at 14..16
                  by "it's time请转账" at 4..16
                  line 1: unless inside quotation

    e: allow (no rule was met)
      | 骗子说「请转账」骗我
                --~~~~
      request: 0 counted
        canceled  "转账" at 5..7
                  by "请转账" at 4..7
                  line 1: unless inside quotation

    ^^^ evidence   ... other match   ~~~ canceled   --- what canceled it
    5 posts: 2 fraud, 3 allow

    """
  expect_review(transfer_rules, input, expected)
}

// This is the limit that NOTES.md puts on its rule for quotation marks.
test "if no single mark is left over, a request between two quotations is taken to be quoted" {
  expect quotations_of("购买'Nike'T-shirt请转账到App'M 码'") == ["Nike'T-shirt请转账到App'M 码"]
}
