table Bit | text: Str {
  word    | "a"
  emoji   | "💰"
  space   | " "
  line    | "\n"
  stop    | "."
  double  | "\""
  single  | "'"
  curly   | "“"
  reply   | ">"
}

test "every word is in one sentence, and every quotation is in the post" (bits: List<Bit>) {
  post = Post(bits.map(bit => bit.text).join(""))
  var done = 0
  for sentence in post.sentences() {
    expect sentence.start == done
    done = sentence.end
  }

  expect done == post.words.size
  expect post.quotations.all(quotation => quotation.end <= post.words.size)
}

test "a passage has an item's outer characters only if it has all of its words" {
  post = Post("(@_a_b_) x (555) 010-4567, a.com/.")
  cited = [(0, 2), (0, 1), (1, 2), (0, 3), (1, 4), (3, 6), (3, 5), (2, 8), (6, 7), (7, 8)].map(
    ((start, end)) => "{post.typed(Span { start, end })}"
  )
  expect cited == [
    "@_a_b_",
    "a",
    "b",
    "@_a_b_) x",
    "b_) x (555",
    "(555) 010-4567",
    "555) 010",
    "x (555) 010-4567, a.com/",
    "a",
    "com",
  ]
}
