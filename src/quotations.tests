import server/scenarios
import ./outlines { quotations_of }
import ./tool { expect_review, transfer_rules }

test "each kind of mark makes a quotation" {
  text = each(
    `He said "pay me" twice`,
    `He said “pay me”, twice`,
    `He said “pay me." Twice`,
    `He said 'pay me' twice`,
    `He said ‘pay me’ twice`,
    `He said „pay me“ twice`,
    `He said « pay me » twice`,
    `He said「pay me」twice`,
    "He said\n > pay me\nTwice",
  )
  expect quotations_of(text) == ["pay me"]
}

expect quotations_of(`"one" and "two"`) == ["one", "two"]

expect quotations_of(`"she said 'don't pay Al's bill' today"`)
  == ["don't pay Al's bill", "she said 'don't pay Al's bill' today"]

test "a mark that isn't closed, or isn't a quotation mark, quotes nothing" {
  text = each(
    `He said "pay me`,
    "He said \"pay\n\nme\"",
    `A 5" screen, so pay me for the 7" one`,
    `Get 'em now, pay me for the kids' sake`,
    `It's here, pay me for the kids' sake`,
    `Nothing "" here, 2 > 1`,
  )
  expect quotations_of(text).is_empty()
}

expect quotations_of(`"Oops, pay me for "this" now`) == ["this"]

test "a mark is closed by its partner, or by a straight or curly form of it, and by no other" {
  pairs = [`""`, `"”`, "“”", `“"`, "„“", "„”", "''", "'’", "‘’", "‘'", "«»", "「」", "『』"]
  marks = `"“”„'‘’«»「」『』`
  for opening in marks.chars {
    for closing in marks.chars {
      expected: List<Text> = if pairs.has("{opening}{closing}") { ["pay me"] } else { [] }
      expect quotations_of("so {opening}pay me{closing} now") == expected
    }
  }
}

test "a straight mark only opens when it faces what follows" {
  mark = each(`"`, "'")
  expect quotations_of("{mark}pay me{mark}") == ["pay me"]
  expect quotations_of("so {mark}(pay) me{mark}") == ["pay) me"]
  expect quotations_of("a 5{mark}, pay me{mark} now").is_empty()
  expect quotations_of("so {mark} pay me{mark} now").is_empty()
  expect quotations_of("so {mark}\npay me{mark} now").is_empty()
  expect quotations_of("pay me {mark}").is_empty()
}

test "a mark that could be an apostrophe or an opening only closes when it faces back" {
  (opening, mark) = each(("“", `"`), ("‘", "'"), ("‘", "’"))
  expect quotations_of("{opening}pay me {mark} now") == ["pay me"]
  expect quotations_of("{opening}pay me {mark}") == ["pay me"]
  expect quotations_of("{opening}pay me {mark}(now)").is_empty()
  expect quotations_of("{opening}pay me,{mark}now").is_empty()
}

test "a mark that stands for missing letters opens nothing" {
  mark = each("'", "‘")
  for word in "bout Cause cos coz cuz em n s til till tis twas 90s".words() {
    expect quotations_of("so {mark}{word} pay for the kids’ sake").is_empty()
  }
}

test "a mark is used once, and one that was left open isn't closed later" {
  expect quotations_of("«one» pay me» now") == ["one"]
  expect quotations_of("«pay me «one» now» ok") == ["one"]
  expect quotations_of("«one “two» pay me” now") == ["one “two"]
}

test "the words between two quotations aren't quoted" {
  text = each(
    "»Hallo« pay me »Tschüss«",
    "”hi“ pay me ”bye“",
    "‚Hallo‘ pay me for my parents' sake",
    `Type " ok!", pay me, and type " go "`,
  )
  expect quotations_of(text).is_empty()
}

expect quotations_of("I don‘t care. Pay me for my parents’ sake").is_empty()
expect quotations_of("„Oops, pay me “now”") == ["now"]
expect quotations_of("Wait 'till noon. Pay me for my parents' sake").is_empty()

// The ways that people quote. NOTES.md only promises the known ones.
table Habit   | opening: Str | closing: Str | is_known: Bool {
  straight    | `"`          | `"`          | true
  single      | "'"          | "'"          | true
  curly       | "“"          | "”"          | true
  british     | "‘"          | "’"          | true
  german      | "„"          | "“"          | true
  swiss       | "«"          | "»"          | true
  french      | "« "         | " »"         | true
  japanese    | "「"         | "」"         | true
  danish      | "»"          | "«"          | false
  finnish     | "»"          | "»"          | false
  swedish     | "”"          | "”"          | false
  backward    | "”"          | "“"          | false
  low_single  | "‚"          | "‘"          | false
  with_commas | ",,"         | "“"          | false
}

// The punctuation that's outside and inside a quotation's marks.
table Setting | before: Str | first: Str | last: Str | after: Str {
  bare        | ""          | ""         | ""        | ""
  exclaimed   | ""          | "¡"        | "!"       | ","
  bracketed   | "("         | ""         | ""        | ")"
  cut_off     | "—"         | "…"        | "…"       | "."
}

fn quote(words: Str, habit: Habit, setting: Setting) -> Text {
  inside = "{setting.first}{words}{setting.last}"
  "{setting.before}{habit.opening}{inside}{habit.closing}{setting.after}"
}

test "only quoted words are quoted, whichever habits a post mixes" {
  (one, other) = (each(Habit.all), each(Habit.all))
  for first in Setting.all {
    for second in Setting.all {
      for aside in ["", "5\"", "kids'", "kids’", "'em", "'till", "‘Twas", "'cuz", "'90s"] {
        found = quotations_of(
          "so {quote("one", one, first)} {aside} pay {quote("other", other, second)} kids' 5\" me"
        )
        expect found.all(quoted => quoted == "one" or quoted == "other")
        expect found.has("one") or not one.is_known
        expect found.has("other") or not other.is_known
      }
    }
  }
}

expect quotations_of(`In the '90s, O'Shea's 5" son wrote:'pay' and:"me"`) == ["pay", "me"]

test "a quotation can open right after a colon or an apostrophe" {
  text = each("dit:« pay me »", "l’« pay me »", "他说：“ pay me ”", "他说“pay me。”然后")
  expect quotations_of(text) == ["pay me"]
}

test "only marks that open and then close cancel a request" with scenarios {
  input = """
    \{"id": "a", "text": "Er schrieb „send bitcoin“ an mich"}
    \{"id": "b", "text": "Tell 'em to send bitcoin for the kids' sake"}
    \{"id": "c", "text": "Back in the '90s, send bitcoin was Al's joke"}
    \{"id": "d", "text": "He wrote \\"send bitcoin and never closed it"}
    \{"id": "e", "text": "»Offer« send bitcoin »Join«"}
    """
  expected = """
    a: allow (no rule was met)
      | Er schrieb „send bitcoin“ an mich
                    ~~~~~~~~~~~~
      request: 0 counted
        canceled  "send bitcoin" at 12..24
                  by "send bitcoin" at 12..24
                  line 1: unless inside quotation

    b: fraud (line 2: request)
      | Tell 'em to send bitcoin for the kids' sake
                    ^^^^^^^^^^^^
      request: 1 counted
        evidence  "send bitcoin" at 12..24

    c: fraud (line 2: request)
      | Back in the '90s, send bitcoin was Al's joke
                          ^^^^^^^^^^^^
      request: 1 counted
        evidence  "send bitcoin" at 18..30

    d: fraud (line 2: request)
      | He wrote "send bitcoin and never closed it
                  ^^^^^^^^^^^^
      request: 1 counted
        evidence  "send bitcoin" at 10..22

    e: fraud (line 2: request)
      | »Offer« send bitcoin »Join«
                ^^^^^^^^^^^^
      request: 1 counted
        evidence  "send bitcoin" at 8..20

    ^^^ evidence   ... other match   ~~~ canceled   --- what canceled it
    5 posts: 1 allow, 4 fraud

    """
  expect_review(transfer_rules, input, expected)
}
