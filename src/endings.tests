import server/scenarios
import ./letterings { forms_of }
import ./outlines { quotations_of }
import ./post { Post }
import ./tool { expect_review, payment_rules, transfer_rules }

pub const apostrophe_endings: List<Text> = ["s", "t", "d", "m", "re", "ve", "ll"]

// Returns ways to type some small letters that all read as the same word.
fn spellings_of(letters: Str) -> List<Text> {
  var all: List<Text> = [""]
  for letter in letters.chars {
    look_alikes = "ѕЅтΤԁмΜѵеΕӏ".chars.map(each => "{each}")
    forms = forms_of(letter)
      + ["{letter}\u{301}", unicode.nfc("{letter}\u{307}"), "\u{200b}{letter}\u{200d}"]
      + look_alikes.filter(each => spelling.normalize(each) == "{letter}")
    all = all.flat_map(start => forms.map(form => start + form))
  }

  all
}

test "however an ending is spelled, its mark is stray just if it runs into a script with no spaces" {
  set_time_limit(120s)
  (opening, mark) = each(("'", "'"), ("‘", "’"), ("'", "’"), ("‘", "'"))
  for ending in apostrophe_endings.flat_map(spellings_of) {
    for (next, is_quoted) in [
      (" 账户", true),
      ("，账户", true),
      ("-shirt", true),
      ("💰", true),
      ("", true),
      ("恤", false),
      ("\u{200b}恤", false),
      ("シャツ", false),
      ("เสื้อ", false),
      ("x 账户", false),
      ("5 账户", false),
    ] {
      text = "骗子说{opening}请转账到Al{mark}{ending}{next}{mark}骗我"
      expect (text, quotations_of(text).size) == (text, if is_quoted { 1 } else { 0 })
    }
  }
}

expect quotations_of("he said 'pay Al'T恤' now").is_empty()
expect quotations_of("he said 'pay O'Shea'S💰' now") == ["pay O'Shea'S💰"]

test "beside Chinese, a final s in capitals or fancy letters doesn't undo a quotation"
    with scenarios {
  input = """
    \{"id": "a", "text": "骗子说 'it's time, send bitcoin' 骗我"}
    \{"id": "b", "text": "骗子说 'IT'S TIME, SEND BITCOIN' 骗我"}
    \{"id": "c", "text": "骗子说 'ɪᴛ'ꜱ ᴛɪᴍᴇ, ꜱᴇɴᴅ ʙɪᴛᴄᴏɪɴ' 骗我"}
    \{"id": "d", "text": "骗子说‘𝐢𝐭’𝐬 time, send bitcoin’骗我"}
    """
  expected = """
    a: allow (no rule was met)
      | 骗子说 'it's time, send bitcoin' 骗我
                -----------~~~~~~~~~~~~
      scam: 0 counted
        canceled  "send bitcoin" at 16..28
                  by "it's time, send bitcoin" at 5..28, through "send" at 16..20
                  line 3: unless inside quotation

    b: allow (no rule was met)
      | 骗子说 'IT'S TIME, SEND BITCOIN' 骗我
                -----------~~~~~~~~~~~~
      scam: 0 counted
        canceled  "SEND BITCOIN" at 16..28
                  by "IT'S TIME, SEND BITCOIN" at 5..28, through "SEND" at 16..20
                  line 3: unless inside quotation

    c: allow (no rule was met)
      | 骗子说 'ɪᴛ'ꜱ ᴛɪᴍᴇ, ꜱᴇɴᴅ ʙɪᴛᴄᴏɪɴ' 骗我
                -----------~~~~~~~~~~~~
      scam: 0 counted
        canceled  "ꜱᴇɴᴅ ʙɪᴛᴄᴏɪɴ" at 16..28
                  by "ɪᴛ'ꜱ ᴛɪᴍᴇ, ꜱᴇɴᴅ ʙɪᴛᴄᴏɪɴ" at 5..28, through "ꜱᴇɴᴅ" at 16..20
                  line 3: unless inside quotation

    d: allow (no rule was met)
      | 骗子说‘𝐢𝐭’𝐬 time, send bitcoin’骗我
               -----------~~~~~~~~~~~~
      scam: 0 counted
        canceled  "send bitcoin" at 15..27
                  by "𝐢𝐭’𝐬 time, send bitcoin" at 4..27, through "send" at 15..19
                  line 3: unless inside quotation

    ^^^ evidence   ... other match   ~~~ canceled   --- what canceled it
    4 posts: 4 allow

    """
  expect_review(payment_rules, input, expected)
}

test "beside Chinese, the other endings are read as words are" with scenarios {
  input = """
    \{"id": "a", "text": "骗子说 'I'M STUCK, SEND BITCOIN' 骗我"}
    \{"id": "b", "text": "骗子说 'ᴡᴇ'ʟʟ wait, send bitcoin' 骗我"}
    \{"id": "c", "text": "骗子说 'we'\u{200b}re stuck, send bitcoin' 骗我"}
    \{"id": "d", "text": "骗子说 'you'vе won, send bitcoin' 骗我"}
    """
  expected = """
    a: allow (no rule was met)
      | 骗子说 'I'M STUCK, SEND BITCOIN' 骗我
                -----------~~~~~~~~~~~~
      scam: 0 counted
        canceled  "SEND BITCOIN" at 16..28
                  by "I'M STUCK, SEND BITCOIN" at 5..28, through "SEND" at 16..20
                  line 3: unless inside quotation

    b: allow (no rule was met)
      | 骗子说 'ᴡᴇ'ʟʟ wait, send bitcoin' 骗我
                ------------~~~~~~~~~~~~
      scam: 0 counted
        canceled  "send bitcoin" at 17..29
                  by "ᴡᴇ'ʟʟ wait, send bitcoin" at 5..29, through "send" at 17..21
                  line 3: unless inside quotation

    c: allow (no rule was met)
      | 骗子说 'we'\u{200b}re stuck, send bitcoin' 骗我
                -------------~~~~~~~~~~~~
      scam: 0 counted
        canceled  "send bitcoin" at 19..31
                  by "we'\u{200b}re stuck, send bitcoin" at 5..31, through "send" at 19..23
                  line 3: unless inside quotation

    d: allow (no rule was met)
      | 骗子说 'you'vе won, send bitcoin' 骗我
                ------------~~~~~~~~~~~~
      scam: 0 counted
        canceled  "send bitcoin" at 17..29
                  by "you'vе won, send bitcoin" at 5..29, through "send" at 17..21
                  line 3: unless inside quotation

    ^^^ evidence   ... other match   ~~~ canceled   --- what canceled it
    4 posts: 4 allow

    """
  expect_review(payment_rules, input, expected)
}

test "a mark is stray if its ending runs straight into Chinese" with scenarios {
  input = """
    \{"id": "a", "text": "购买'Nike'T恤请转账到'安全账户'"}
    \{"id": "b", "text": "购买'Nike't恤请转账到'安全账户'"}
    \{"id": "c", "text": "开通'VIP's级会员请转账到'安全账户'"}
    \{"id": "d", "text": "点击'ＯＫ'５分钟内转账到'安全账户'"}
    """
  expected = """
    a: fraud (line 2: request)
      | 购买'Nike'T恤请转账到'安全账户'
                       ^^^^
      request: 1 counted
        evidence  "转账" at 11..13

    b: fraud (line 2: request)
      | 购买'Nike't恤请转账到'安全账户'
                       ^^^^
      request: 1 counted
        evidence  "转账" at 11..13

    c: fraud (line 2: request)
      | 开通'VIP's级会员请转账到'安全账户'
                          ^^^^
      request: 1 counted
        evidence  "转账" at 12..14

    d: fraud (line 2: request)
      | 点击'ＯＫ'５分钟内转账到'安全账户'
                          ^^^^
      request: 1 counted
        evidence  "转账" at 10..12

    ^^^ evidence   ... other match   ~~~ canceled   --- what canceled it
    4 posts: 4 fraud

    """
  expect_review(transfer_rules, input, expected)
}

test "a final s can be quoted in double marks, or with a space after it" with scenarios {
  input = """
    \{"id": "a", "text": "骗子说\\"请转账到Al's账户\\"骗我"}
    \{"id": "b", "text": "骗子说'请转账到AL'S 账户'骗我"}
    """
  expected = """
    a: allow (no rule was met)
      | 骗子说"请转账到Al's账户"骗我
               --~~~~----------
      request: 0 counted
        canceled  "转账" at 5..7
                  by "请转账到Al's账户" at 4..14
                  line 1: unless inside quotation

    b: allow (no rule was met)
      | 骗子说'请转账到AL'S 账户'骗我
               --~~~~-----------
      request: 0 counted
        canceled  "转账" at 5..7
                  by "请转账到AL'S 账户" at 4..15
                  line 1: unless inside quotation

    ^^^ evidence   ... other match   ~~~ canceled   --- what canceled it
    2 posts: 2 allow

    """
  expect_review(transfer_rules, input, expected)
}

test "every stand-in for an apostrophe is read as one inside a word, and opens nothing there" {
  mark = each("’", "‘", "‛", "ʼ", "´", "`", "′", "＇", "\u{ff40}")
  for text in ["I don't pay the kids’ bill", "‘Al's bill isn't mine’", "O'Shea's. L'an"] {
    (plain, typed) = (Post(text), Post(text.replace("'", mark)))
    expect typed.words.map(word => word.spelling) == plain.words.map(word => word.spelling)
    expect typed.layout == plain.layout and typed.quotations == plain.quotations
  }
}
