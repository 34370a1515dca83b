// Compares the whole path, from a policy's text and a post's text to the exhibits, with a slow
// model that's written from README.md. The model is told where words, sentences and quotations are,
// since it builds the post, and it calls none of the program's code.
import ./evidence
import ./policy
import ./post { Post }
import ./review { review }

table Word | typed: Str            | plain: Str {
  pay      | "pay"                 | "pay"
  bold_pay | "𝐏@𝐲"                 | "pay"
  card     | "card"                | "card"
  odd_card | "CA\u{301}\u{200b}RD" | "card"
  no       | "no"                  | "no"
}

// How a word is joined to the one before it.
type Joint = space | comma | stop | quotation_mark

data Placed { plain: Text, sentence: Int, start: Int, end: Int }
data Passage { first: Int, last: Int }
data World { text: Text, words: List<Placed>, quotations: List<Passage> }

fn build(parts: [(Joint, Word)]) -> World {
  var world = World { text: "", words: [], quotations: [] }, sentence = 0, opened: Int? = none
  for at, (joint, word) in parts {
    match joint {
      :space => world.text.add(" ")
      :comma => world.text.add(", ")
      :stop => {
        world.text.add(". ")
        sentence += 1
      }
      :quotation_mark => if opened.take() is some(first) {
        world.text.add("” ")
        world.quotations.push(Passage { first, last: at - 1 })
      } else {
        world.text.add(" “")
        opened = at
      }
    }

    start = world.text.char_count()
    world.text.add(word.typed)
    world.words.push(Placed { plain: word.plain, sentence, start, end: world.text.char_count() })
  }

  world
}

// Each operand is one of these, or the passage that's been defined so far.
table Operand | source: Str {
  pay         | `"pay"`
  card        | `"card"`
  no          | `"no"`
  pay_card    | `"pay card"`
  sentence    | "sentence"
  quotation   | "quotation"
  itself      | ""
}

type Gap = Int where 0 <= it <= 3
data Limit { words: Gap, same_sentence: Bool }
type Test = inside | containing | overlapping | before(Limit) | after(Limit) | near(Limit)
type Operator = either | then(Limit) | both(Limit) | keep(Test) | unless(Test)

// `is_reversed` puts the passage so far on the operator's right.
data Move { operator: Operator, operand: Operand, is_reversed: Bool }

fn Limit.source(self) -> Text {
  "within {@words} words{if @same_sentence { " in the same sentence" } else { "" }}"
}

fn Test.source(self, right: Str) -> Text {
  match self {
    :inside => "inside {right}"
    :containing => "containing {right}"
    :overlapping => "overlapping {right}"
    :before(limit) => "before {right} {limit.source()}"
    :after(limit) => "after {right} {limit.source()}"
    :near(limit) => "near {right} {limit.source()}"
  }
}

fn Operator.source(self, left: Str, right: Str) -> Text {
  match self {
    :either => "{left} or {right}"
    :then(limit) => "{left} then {right} {limit.source()}"
    :both(limit) => "{left} with {right} {limit.source()}"
    :keep(check) => "{left} {check.source(right)}"
    :unless(check) => "{left} unless {check.source(right)}"
  }
}

fn World.every_passage(self) -> List<Passage> {
  var all = List<Passage>()
  for first in 0..@words.size {
    for last in first..@words.size { all.push(Passage { first, last }) }
  }

  all
}

fn World.is_operand(self, operand: Operand, passage: Passage) -> Bool {
  inner = @words[passage.first..passage.last + 1]
  whole_sentence = @words.filter(word => word.sentence == inner[0].sentence)
  match operand {
    :sentence => inner == whole_sentence
    :quotation => @quotations.has(passage)
    else => inner.all(word => word.sentence == inner[0].sentence)
      and "\"{inner.map(word => word.plain).join(" ")}\"" == operand.source
  }
}

fn World.leads(self, a: Passage, b: Passage, limit: Limit) -> Bool {
  0 <= b.first - a.last - 1 <= limit.words
    and (not limit.same_sentence or @words[a.last].sentence == @words[b.first].sentence)
}

fn World.passes(self, a: Passage, check: Test, b: Passage) -> Bool {
  var shared_words = 0
  for at in a.first..=a.last {
    if b.first <= at <= b.last { shared_words += 1 }
  }

  match check {
    :inside => shared_words == a.last - a.first + 1
    :containing => shared_words == b.last - b.first + 1
    :overlapping => shared_words > 0
    :before(limit) => @leads(a, b, limit)
    :after(limit) => @leads(b, a, limit)
    :near(limit) => shared_words > 0 or @leads(a, b, limit) or @leads(b, a, limit)
  }
}

fn World.joins(self, whole: Passage, left: [Passage], right: [Passage], limit: Limit) -> Bool {
  left.any(
    a => a.first == whole.first and right.any(b => b.last == whole.last and @leads(a, b, limit))
  )
}

fn World.apply(self, operator: Operator, left: [Passage], right: [Passage]) -> List<Passage> {
  @every_passage().filter(each => match operator {
    :either => left.has(each) or right.has(each)
    :then(limit) => @joins(each, left, right, limit)
    :both(limit) => @joins(each, left, right, limit) or @joins(each, right, left, limit)
    :keep(check) => left.has(each) and right.any(other => @passes(each, check, other))
    :unless(check) => left.has(each) and not right.any(other => @passes(each, check, other))
  })
}

// Returns the live passages. With `has_exceptions` off, it returns the canceled ones too.
fn World.evaluate(self, start: Operand, moves: [Move], has_exceptions: Bool) -> List<Passage> {
  var so_far = @every_passage().filter(each => @is_operand(start, each))
  for move in moves {
    other = if move.operand is :itself {
      so_far
    } else {
      @every_passage().filter(each => @is_operand(move.operand, each))
    }

    (left, right) = if move.is_reversed { (other, so_far) } else { (so_far, other) }
    so_far = if move.operator is :unless(_) and not has_exceptions {
      left
    } else {
      @apply(move.operator, left, right)
    }
  }

  so_far
}

// Works out the best choice for each prefix of the post, where the program is greedy.
fn most_separate(passages: [Passage], word_count: Int) -> Int {
  var best: List<Int> = [0]
  for at in 0..word_count {
    options = passages.filter(each => each.last == at).map(each => best[each.first] + 1)
    best.push((options + [best[at]]).max() else panic("there's always an option"))
  }

  best[word_count]
}

fn policy_source(start: Operand, moves: [Move]) -> Text {
  var source = "let p0 = {start.source}\n"
  for at, move in moves {
    other = if move.operand is :itself { "p{at}" } else { "{move.operand.source}" }
    (left, right) = if move.is_reversed { (other, "p{at}") } else { ("p{at}", other) }
    source.add("let p{at + 1} = {move.operator.source(left, right)}\n")
  }

  source + "queue many when at least 2 p{moves.size}\nqueue one when p{moves.size}\notherwise none"
}

fn expect_agreement(world: World, start: Operand, moves: [Move]) {
  rules = policy.parse(policy_source(start, moves))
  post = Post(world.text)
  reviewed = review(rules, post)
  exhibits = evidence.groups(rules, reviewed).flat_map(group => group.exhibits)
  shown = exhibits.map(each => {
    (from, to) = post.offsets(each.span)
    (from.character, to.character, each.role is not :canceled)
  })

  alive = world.evaluate(start, moves, true)
  expect shown == world.evaluate(start, moves, false).map(each => {
    (world.words[each.first].start, world.words[each.last].end, alive.has(each))
  })

  count = most_separate(alive, world.words.size)
  expect exhibits.count(each => each.role is :evidence) == count
  expect reviewed.queue == ["none", "one", "many"][min(count, 2)]
}

type Start = Operand where it != :itself
type Parts = List<(Joint, Word)> where it.size <= 12
type Moves = List<Move> where it.size <= 4

test "any policy agrees with the model" (parts: Parts, start: Start, moves: Moves) {
  expect_agreement(build(parts), start, moves)
}

// Generated policies often find nothing, so this tries each operator on a post that's full of
// matches.
test "each operator agrees with the model, on either side of canceled matches" {
  world = build([
    (:space, :no),
    (:space, :pay),
    (:space, :card),
    (:comma, :bold_pay),
    (:quotation_mark, :pay),
    (:space, :odd_card),
    (:stop, :no),
    (:quotation_mark, :card),
    (:space, :pay),
    (:stop, :card),
  ])
  limit = Limit { words: each(0, 2), same_sentence: each(false, true) }
  checks: List<Test> = [
    :inside,
    :containing,
    :overlapping,
    :before(limit),
    :after(limit),
    :near(limit),
  ]
  var operators: List<Operator> = [:either, :then(limit), :both(limit)]
  for check in checks { operators.extend([:keep(check), :unless(check)]) }

  opening: List<Move> = [
    Move {
      operator: :then(Limit { words: 1, same_sentence: false }),
      operand: :card,
      is_reversed: false,
    },
    Move { operator: :unless(:inside), operand: :quotation, is_reversed: false },
  ]
  is_reversed = each(false, true)
  for operator in operators {
    for operand in Operand.all {
      expect_agreement(world, :pay, opening + [Move { operator, operand, is_reversed }])
    }
  }
}
