const source = """
  let payment = "gift card" or ("gift" then "card" within 1 word)
  let ask = "send" or "buy" then payment within 3 words in the same sentence
  let scam = ask unless inside quotation unless after "never" within 2 words in the same sentence
  let pressure = "now"
  queue urgent when at least 2 scam
  queue urgent when scam and pressure
  queue fraud when scam
  queue shopping when at least 2 payment
  otherwise allow
  """

fn queue_for(text: Str) -> Text { review(policy.parse(source), Post(text)).queue }

test "the first rule that's met chooses the queue" {
  expect queue_for("Send a gift card, then buy a gift card") == "urgent"
  expect queue_for("Send a gift card now") == "urgent"
  expect queue_for("Send a gift card") == "fraud"
  expect queue_for("A gift card or a gift card") == "shopping"
  expect queue_for("Come now") == "allow" and queue_for("") == "allow"
}

test "a warning isn't taken for the scam" {
  expect queue_for("Never send a gift card") == "allow"
  expect queue_for(`They say "send a gift card now"`) == "allow"
}

test "an exception leaves the other matches alive" {
  expect queue_for(`They say "send a gift card". Send me a gift card`) == "fraud"
  expect queue_for("Never send a gift card to others, but buy me a gift card") == "fraud"
  expect queue_for("Never. Send a gift card") == "fraud"
}

test "a passage that's found by two routes counts once" {
  expect queue_for("A gift card") == "allow"
  expect queue_for("Buy and send a gift card") == "fraud"
}

test "an item's name means the built-in until a policy takes it" {
  rules = policy.parse("""
    let early = link
    queue built_in when at least 2 link
    let link = "here" or (link inside quotation)
    let late = link
    queue replaced when late
    queue kept when early
    otherwise allow
    """)
  expect review(rules, Post("a.com b.com here")).queue == "built_in"
  expect review(rules, Post("a.com here")).queue == "replaced"
  expect review(rules, Post("“a.com”")).queue == "replaced"
  expect review(rules, Post("a.com")).queue == "kept"
}

const varied = """
  let contact = link or phone or handle unless inside quotation
  let ask = "send" or "buy" then "gift card" within 3 words in the same sentence
  queue varied when at least 2 different contact
  queue again when at least 2 contact
  queue one when at least 1 different contact
  queue asks when at least 2 different ask
  otherwise allow
  """

fn varied_queue_for(text: Str) -> Text { review(policy.parse(varied), Post(text)).queue }

test "a threshold with 'different' leaves the repeats out" {
  expect varied_queue_for("@al @bo") == "varied"
  expect varied_queue_for("@al @AL @ál") == "again"
  expect varied_queue_for("(555) 010-4567 or 5550104567") == "again"
  expect varied_queue_for("@al") == "one" and varied_queue_for("") == "allow"
}

test "a canceled match doesn't count as different, and makes no other one a repeat" {
  expect varied_queue_for("“@al” @bo") == "one"
  expect varied_queue_for("“@al @bo” @al @bo") == "varied"
}

test "repeats are left out before overlaps are" {
  expect varied_queue_for("Buy and send a gift card") == "allow"
  expect varied_queue_for("Buy and send a gift card. Send a gift card") == "allow"
  expect varied_queue_for("Send a gift card. Buy and send a gift card") == "asks"
  expect varied_queue_for("Buy, send gift card. Buy, send gift card") == "allow"
  expect varied_queue_for("Buy a gift card. Buy a gift card. Buy my gift card") == "asks"
}

test "the limits of 'different' are those that README.md gives" {
  rules = policy.parse("""
    let item = link or email or amount or phone
    queue different when at least 2 different item
    queue same when at least 2 item
    otherwise missed
    """)
  for text in [
    "evil.test/a or www.evil.test/a",
    "+1 555 010 4567 or 555 010 4567",
    "$1,000 or $1000",
    "$1000 or $1k",
    "$5 or 5$",
  ] {
    expect review(rules, Post(text)).queue == "different"
  }

  for text in [
    "jo@cakes.test or jo.cakes.test/",
    "a.test/x-y or a.test/x/y",
    "a.test/Ab or a.test/aB",
    "www.bank.example or www.ʙᴀɴᴋ.example",
    "$1,000 or $1.000",
  ] {
    expect review(rules, Post(text)).queue == "same"
  }
}
