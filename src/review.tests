const source = """
  let payment = "gift card" or ("gift" then "card" within 1 word)
  let ask = "send" or "buy" then payment within 3 words in the same sentence
  let scam = ask unless inside quotation unless after "never" within 2 words in the same sentence
  let pressure = "now"
  queue urgent when at least 2 scam
  queue urgent when scam and pressure
  queue fraud when scam
  queue shopping when at least 2 payment
  otherwise allow
  """

fn queue_for(text: Str) -> Text { review(policy.parse(source), Post(text)).queue }

test "the first rule that's met chooses the queue" {
  expect queue_for("Send a gift card, then buy a gift card") == "urgent"
  expect queue_for("Send a gift card now") == "urgent"
  expect queue_for("Send a gift card") == "fraud"
  expect queue_for("A gift card or a gift card") == "shopping"
  expect queue_for("Come now") == "allow" and queue_for("") == "allow"
}

test "a warning isn't taken for the scam" {
  expect queue_for("Never send a gift card") == "allow"
  expect queue_for(`They say "send a gift card now"`) == "allow"
}

test "an exception leaves the other matches alive" {
  expect queue_for(`They say "send a gift card". Send me a gift card`) == "fraud"
  expect queue_for("Never send a gift card to others, but buy me a gift card") == "fraud"
  expect queue_for("Never. Send a gift card") == "fraud"
}

test "a passage that's found by two routes counts once" {
  expect queue_for("A gift card") == "allow"
  expect queue_for("Buy and send a gift card") == "fraud"
}

test "an item's name means the built-in until a policy takes it" {
  rules = policy.parse("""
    let early = link
    queue built_in when at least 2 link
    let link = "here" or (link inside quotation)
    let late = link
    queue replaced when late
    queue kept when early
    otherwise allow
    """)
  expect review(rules, Post("a.com b.com here")).queue == "built_in"
  expect review(rules, Post("a.com here")).queue == "replaced"
  expect review(rules, Post("“a.com”")).queue == "replaced"
  expect review(rules, Post("a.com")).queue == "kept"
}
