test "tokens know their kinds and lines, and comments are skipped" {
  tokens = Tokens("let gift-card_2 = # why\n  (\"a # b\") 12")
  expect tokens.all.map(token => "{token.line} {token.kind.name} {token.text}") == [
    "1 word let",
    "1 word gift-card_2",
    "1 symbol =",
    "2 symbol (",
    "2 phrase \"a # b\"",
    "2 symbol )",
    "2 number 12",
    "2 end ",
  ]
}

test "a phrase isn't taken for a keyword, and the end is never passed" {
  var tokens = Tokens(`"or"`)
  expect not tokens.eat("or")
  expect tokens.next().kind == :phrase and tokens.next().kind == :end and tokens.next().kind == :end
}

test "wording leaves out comments and line breaks" {
  var tokens = Tokens("unless # why\n  after ( a or b )")
  tokens.eat_all("unless after ( a or b )")
  expect tokens.wording_since(0) == "unless after (a or b)"
}

expect Tokens("a \"b\nc\"") fails Mistake { offset: 2, .. }
expect Tokens("a “b”") fails Mistake { offset: 2, .. }
expect Tokens("a | b") fails Mistake { offset: 2, .. }
