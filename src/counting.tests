import ./spans { span }

expect separate([]).is_empty()
expect separate([span(2, 4), span(2, 4)]) == [span(2, 4)]

test "passages that share a word count once, as the longest that ends first" {
  expect separate([span(2, 6), span(0, 6), span(5, 7)]) == [span(0, 6)]
}

test "a long passage doesn't hide two separate ones inside it" {
  expect separate([span(0, 6), span(3, 6), span(0, 3)]) == [span(0, 3), span(3, 6)]
}
