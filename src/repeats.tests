import ./spelling

fn span(start: Size, end: Size) -> Span { Span { start, end } }

fn said(text: Str) -> Text {
  post = Post(text)
  wording(post, span(0, post.words.size))
}

test "case, accents, punctuation, invisible characters and other letters say the same" {
  text = each("ACT NOW", "áct-nоw", "a\u{200b}ct. (Now!)", "𝐚𝐜𝐭 ｎｏｗ", "ᴀᴄᴛ 🅽🅾🆆", "αct\nnow")
  expect said(text) == said("act now")
}

test "digits, signs and stretched letters are read as they're typed" {
  (one, other) = each(
    ("b4nk.example", "bank.example"),
    ("c@sh", "cash"),
    ("ca$h", "cash"),
    ("urgeeeent", "urgent"),
    ("urgeeeent", "urgeeent"),
    ("$5", "5"),
  )
  expect said(one) != said(other)
}

test "the words have to be the same ones, in the same order" {
  (one, other) = each(
    ("act now", "now act"),
    ("act now", "actnow"),
    ("a bc", "ab c"),
    ("now", "now now"),
    ("evil.test/a", "https://evil.test/a"),
    ("$1,000", "$1000"),
    ("010-4567", "0104567"),
  )
  expect said(one) != said(other)
}

test "a whole phone is one word of its digits" {
  phone = each("(555) 010-4567", "555.010.4567", "+555 0104567", "＋５５５ ０１０ 456\u{200b}7")
  expect said(phone) == "5550104567\n"
  expect said("Ring {phone} or @al, or {phone} now")
    == "ring\n5550104567\nor\nal\nor\n5550104567\nnow\n"
}

test "a phone keeps the digits of its own script" { expect said("٥٥٥ ٠١٠ ٤٥٦٧") == "٥٥٥٠١٠٤٥٦٧\n" }

test "a part of a phone is read as its words" {
  post = Post("+44 7700 900123 or 555 010 4567, 555 010 9999")
  expect wording(post, span(0, 3)) == "+\n44\n7700\n"
  expect wording(post, span(1, 4)) == "44\n7700\n900123\n"
  expect wording(post, span(2, 10)) == "7700\n900123\nor\n5550104567\n555\n010\n"
}

test "no character puts a line break in a spelling" {
  for code in 0..0x20000 {
    if Char.of(u32(code)) is some(character) {
      expect not spelling.normalize("{character}").has('\n')
    }
  }
}

expect leave_out(Post(""), []).is_empty()

test "the first of the passages that say the same is kept" {
  post = Post("a b A c B a")
  expect leave_out(post, [span(0, 1), span(0, 2), span(1, 2), span(2, 3), span(3, 4), span(4, 5)])
    == [span(0, 1), span(0, 2), span(1, 2), span(3, 4)]
}

// `words` are the fragment's own, and `digits` is what it says if it's a whole phone.
table Fragment | typed: Str       | words: Str      | digits: Str? {
  enclosed     | "(555) 010-4567" | "555 010 4567"  | "5550104567"
  run          | "5550104567"     | "5550104567"    | "5550104567"
  plus         | "+5550 104567"   | "+ 5550 104567" | "5550104567"
  other        | "555.010.9999"   | "555 010 9999"  | "5550109999"
  short        | "010-4567"       | "010 4567"      | none
  amount       | "$5550104567"    | "$ 5550104567"  | none
  link         | "A.com/555"      | "a com 555"     | none
  word         | "á"              | "a"             | none
}

// The model is told where the phones are, and shares no code with the program.
fn model_words(fragments: [Fragment], passage: Span) -> List<Text> {
  var all = List<Text>(), start = 0
  for fragment in fragments {
    words = fragment.words.words().list()
    end = start + words.size
    if fragment.digits is some(digits) and passage.start <= start and end <= passage.end {
      all.push(digits)
    } else {
      for at, word in words {
        if passage.start <= start + at < passage.end { all.push(word) }
      }
    }

    start = end
  }

  all
}

type Fragments = List<Fragment> where it.size <= 6

test "every passage of a post with phones is a repeat just if the model says so" (
  fragments: Fragments,
) {
  post = Post(fragments.map(each => each.typed).join("; "))
  var passages = List<Span>()
  for start in 0..post.words.size {
    for end in start + 1..=post.words.size { passages.push(span(start, end)) }
  }

  by_model = passages.map(passage => model_words(fragments, passage))
  var firsts = List<Span>()
  for at, passage in passages {
    if not by_model[..at].has(by_model[at]) { firsts.push(passage) }
  }

  expect leave_out(post, passages) == firsts
}
