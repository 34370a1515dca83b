// Compares the whole path, from a policy's text and a post's text to the exhibits, with a slow
// model that's written from README.md. The model is told where words, sentences, quotations and
// items are, since it builds the post, and it calls none of the program's code.
import random
import ./evidence { Group }
import ./policy
import ./post { Post }
import ./review { review }
import ./span { Span }

// A phrase finds a word as `plain`, and `different` compares it as `said`.
table Word | typed: Str            | plain: Str | said: Str {
  pay      | "pay"                 | "pay"      | "pay"
  bold_pay | "𝐏@𝐲"                 | "pay"      | "p@y"
  card     | "card"                | "card"     | "card"
  odd_card | "CA\u{301}\u{200b}RD" | "card"     | "card"
  no       | "no"                  | "no"       | "no"
}

// How a word is joined to the one before it.
// `mention` begins a handle, and `underscore` makes one longer if it comes next.
type Joint = space | comma | stop | quotation_mark | mention | underscore

data Placed { plain: Text, said: Text, sentence: Int, start: Int, end: Int }
data Passage { first: Int, last: Int }
data World { text: Text, words: List<Placed>, quotations: List<Passage>, handles: List<Passage> }

fn build(parts: [(Joint, Word)]) -> World {
  var world = World { text: "", words: [], quotations: [], handles: [] }
  var sentence = 0, opened: Int? = none
  for at, (joint, word) in parts {
    // This word has a sign inside it, so it can't be in a handle.
    match if word is :bold_pay and joint is :mention | :underscore { Joint.space } else { joint } {
      :space => world.text.add(" ")
      :mention => {
        world.text.add(" @")
        world.handles.push(Passage { first: at, last: at })
      }
      :underscore => {
        world.text.add("_")
        if edit world.handles.last() is some(handle) and handle.last == at - 1 { handle.last = at }
      }
      :comma => world.text.add(", ")
      :stop => {
        world.text.add(". ")
        sentence += 1
      }
      :quotation_mark => if opened.take() is some(first) {
        world.text.add("” ")
        world.quotations.push(Passage { first, last: at - 1 })
      } else {
        world.text.add(" “")
        opened = at
      }
    }

    start = world.text.char_count()
    world.text.add(word.typed)
    world.words.push(Placed {
      plain: word.plain,
      said: word.said,
      sentence,
      start,
      end: world.text.char_count(),
    })
  }

  world
}

table Operand | source: Str {
  pay         | `"pay"`
  card        | `"card"`
  no          | `"no"`
  pay_card    | `"pay card"`
  sentence    | "sentence"
  quotation   | "quotation"
  handle      | "handle"
}

type Gap = Int where 0 <= it <= 3
data Limit { words: Gap?, same_sentence: Bool }
type Distance = Limit where it.words is not none
type Nearness = Limit where it.words is not none or it.same_sentence
type Test = inside | containing | overlapping | before(Limit) | after(Limit) | near(Nearness)
type Operator = either | then(Distance) | both(Distance) | keep(Test) | unless(Test)

type Expression =
  | operand(Operand)
  | name(Size)  // The position of an earlier definition.
  | parenthesized(Expression)
  | apply(Expression, Operator, Expression)

data Threshold { at_least: Int, name: Size, is_different: Bool = false }
data Rule { queue: Text, thresholds: List<Threshold> }

// A policy, whose definitions are named p0, p1 and so on.
data Draft { definitions: List<Expression>, rules: List<Rule> }

fn Limit.source(self) -> Text {
  distance = if @words is some(words) { " within {words} words" } else { "" }
  distance + if @same_sentence { " in the same sentence" } else { "" }
}

fn Test.source(self, right: Str) -> Text {
  match self {
    :inside => "inside {right}"
    :containing => "containing {right}"
    :overlapping => "overlapping {right}"
    :before(limit) => "before {right}{limit.source()}"
    :after(limit) => "after {right}{limit.source()}"
    :near(limit) => "near {right}{limit.source()}"
  }
}

// Returns the operator and all that follows it.
fn Operator.source(self, right: Expression) -> Text {
  match self {
    :either => "or {right.choice_source()}"
    :then(limit) => "then {right.choice_source()}{limit.source()}"
    :both(limit) => "with {right.choice_source()}{limit.source()}"
    :keep(check) => check.source(right.choice_source())
    :unless(check) => "unless {check.source(right.choice_source())}"
  }
}

// This only adds the parentheses that are needed, so that precedence is tested too.
fn Expression.source(self) -> Text {
  match self {
    :operand(operand) => "{operand.source}"
    :name(position) => "p{position}"
    :parenthesized(inner) => "({inner.source()})"
    :apply(left, :either, right) => "{left.choice_source()} {Operator.either.source(right)}"
    :apply(left, operator, right) => "{left.source()} {operator.source(right)}"
  }
}

fn Expression.choice_source(self) -> Text {
  if self is :apply(_, operator, _) and operator != :either { "({@source()})" } else { @source() }
}

fn Draft.source(self) -> Text {
  var source = ""
  for at, definition in @definitions { source.add("let p{at} = {definition.source()}\n") }
  for rule in @rules {
    thresholds = rule.thresholds.map(each => {
      if each.is_different { return "at least {each.at_least} different p{each.name}" }
      if each.at_least == 1 { "p{each.name}" } else { "at least {each.at_least} p{each.name}" }
    })

    source.add("queue {rule.queue} when {thresholds.join(" and ")}\n")
  }

  source + "otherwise none"
}

fn World.every_passage(self) -> List<Passage> {
  var all = List<Passage>()
  for first in 0..@words.size {
    for last in first..@words.size { all.push(Passage { first, last }) }
  }

  all
}

fn World.is_operand(self, operand: Operand, passage: Passage) -> Bool {
  inner = @words[passage.first..passage.last + 1]
  whole_sentence = @words.filter(word => word.sentence == inner[0].sentence)
  match operand {
    :sentence => inner == whole_sentence
    :quotation => @quotations.has(passage)
    :handle => @handles.has(passage)
    else => inner.all(word => word.sentence == inner[0].sentence)
      and "\"{inner.map(word => word.plain).join(" ")}\"" == operand.source
  }
}

// Counts the different things between two passages, each of which is a handle or a word in none.
fn World.distance(self, a: Passage, b: Passage) -> Int {
  var things = Set<Passage>()
  for at in a.last + 1..b.first {
    handle = @handles.first_where(each => each.first <= at <= each.last)
    things.add(handle else Passage { first: at, last: at })
  }

  things.size
}

fn World.leads(self, a: Passage, b: Passage, limit: Limit) -> Bool {
  a.last < b.first
    and @distance(a, b) <= (limit.words else @words.size)
    and (not limit.same_sentence or @words[a.last].sentence == @words[b.first].sentence)
}

fn World.passes(self, a: Passage, check: Test, b: Passage) -> Bool {
  var shared_words = 0
  for at in a.first..=a.last {
    if b.first <= at <= b.last { shared_words += 1 }
  }

  match check {
    :inside => shared_words == a.last - a.first + 1
    :containing => shared_words == b.last - b.first + 1
    :overlapping => shared_words > 0
    :before(limit) => @leads(a, b, limit)
    :after(limit) => @leads(b, a, limit)
    :near(limit) => shared_words > 0 or @leads(a, b, limit) or @leads(b, a, limit)
  }
}

fn World.joins(self, whole: Passage, left: [Passage], right: [Passage], limit: Limit) -> Bool {
  left.any(
    a => a.first == whole.first and right.any(b => b.last == whole.last and @leads(a, b, limit))
  )
}

fn World.apply(self, operator: Operator, left: [Passage], right: [Passage]) -> List<Passage> {
  @every_passage().filter(each => match operator {
    :either => left.has(each) or right.has(each)
    :then(limit) => @joins(each, left, right, limit)
    :both(limit) => @joins(each, left, right, limit) or @joins(each, right, left, limit)
    :keep(check) => left.has(each) and right.any(other => @passes(each, check, other))
    :unless(check) => left.has(each) and not right.any(other => @passes(each, check, other))
  })
}

// A fair answer to why a passage was canceled: this "unless" canceled `target` because of `by`.
data Reason { line: Int, wording: Text, target: Passage, by: Passage }

// `listed` has the canceled passages too, which are those that only an exception removes.
data Found { alive: List<Passage>, listed: List<Passage>, reasons: Map<Passage, Set<Reason>> }

// Returns the reasons of all the canceled passages that pass a test.
fn Found.reasons_where(self, is_part: fn(Passage) -> Bool) -> Set<Reason> {
  var all = Set<Reason>()
  for passage, reasons in @reasons {
    if is_part(passage) { all.add_all(reasons) }
  }

  all
}

fn World.reasons_of_parts(
  self,
  whole: Passage,
  left: Found,
  right: Found,
  limit: Limit,
) -> Set<Reason> {
  left
    .reasons_where(part => @joins(whole, [part], right.listed, limit))
    .union(right.reasons_where(part => @joins(whole, left.listed, [part], limit)))
}

// Returns the reasons that a canceled passage has from the passages that it was built from.
fn World.inherited(
  self,
  whole: Passage,
  left: Found,
  operator: Operator,
  right: Found,
) -> Set<Reason> {
  own = left.reasons_where(each => each == whole)
  match operator {
    :either => own.union(right.reasons_where(each => each == whole))
    :then(limit) => @reasons_of_parts(whole, left, right, limit)
    :both(limit) => @reasons_of_parts(whole, left, right, limit)
      .union(@reasons_of_parts(whole, right, left, limit))
    :keep(check) if not right.alive.any(other => @passes(whole, check, other)) =>
      own.union(right.reasons_where(other => @passes(whole, check, other)))
    :keep(_) | :unless(_) => own
  }
}

// Each definition has a line to itself, just after the `earlier` ones.
fn World.evaluate(self, expression: Expression, earlier: [Found]) -> Found {
  match expression {
    :operand(operand) => {
      passages = @every_passage().filter(each => @is_operand(operand, each))
      Found { alive: passages, listed: passages, reasons: Map() }
    }
    :name(position) => earlier[position]
    :parenthesized(inner) => @evaluate(inner, earlier)
    :apply(left_side, operator, right_side) => {
      left = @evaluate(left_side, earlier)
      right = @evaluate(right_side, earlier)
      alive = @apply(operator, left.alive, right.alive)
      listed = if operator is :unless(_) {
        left.listed
      } else {
        @apply(operator, left.listed, right.listed)
      }

      var reasons = Map<Passage, Set<Reason>>()
      for target in listed.filter(each => not alive.has(each)) {
        reasons[target] = if operator is :unless(check) and left.alive.has(target) {
          wording = operator.source(right_side)
          covers = right.alive.filter(by => @passes(target, check, by))
          Set.of(covers.map(by => Reason { line: earlier.size + 1, wording, target, by }))
        } else {
          @inherited(target, left, operator, right)
        }
      }

      Found { alive, listed, reasons }
    }
  }
}

// Works out the best choice for each prefix of the post, where the program is greedy.
fn most_separate(passages: [Passage], word_count: Int) -> Int {
  var best: List<Int> = [0]
  for at in 0..word_count {
    options = passages.filter(each => each.last == at).map(each => best[each.first] + 1)
    best.push((options + [best[at]]).max() else panic("there's always an option"))
  }

  best[word_count]
}

fn World.said(self, passage: Passage) -> List<Text> {
  @words[passage.first..passage.last + 1].map(word => word.said)
}

fn World.without_repeats(self, alive: [Passage]) -> List<Passage> {
  alive.filter(
    each => not alive.any(other => other.first < each.first and @said(other) == @said(each))
  )
}

fn World.count(self, found: Found, is_different: Bool) -> Int {
  most_separate(if is_different { @without_repeats(found.alive) } else { found.alive }, @words.size)
}

// Returns the model's passage that has just the characters which the program points to.
fn World.passage_at(self, post: Post, span: Span) -> Passage {
  (from, to) = post.offsets(span)
  last = @words.find_where(word => word.end == to.character) else panic("no word ends here")
  first = @words.find_where(word => word.start >= from.character) else panic("no word starts here")
  has_at_sign = @handles.any(handle => handle.first == first and handle.last <= last)
  expect @words[first].start - from.character == if has_at_sign { 1 } else { 0 }
  Passage { first, last }
}

// `deciding` has the chosen rule's thresholds for this group's name.
fn expect_group(world: World, post: Post, group: Group, found: Found, deciding: [Threshold]) {
  is_decisive = not deciding.is_empty()
  is_different = is_decisive and deciding.all(each => each.is_different)
  firsts = world.without_repeats(found.alive)
  expect group.exhibits.map(each => world.passage_at(post, each.span)) == found.listed

  var counted = List<Passage>()
  for exhibit in group.exhibits {
    passage = world.passage_at(post, exhibit.span)
    expect (exhibit.role is :canceled) == not found.alive.has(passage)
    expect (exhibit.role is :repeat)
      == (is_different and found.alive.has(passage) and not firsts.has(passage))
    if exhibit.role is :evidence | :found {
      expect (exhibit.role is :evidence) == is_decisive
      counted.push(passage)
    }
  }

  count = world.count(found, is_different)
  expect group.count == world.count(found, false) and counted.size == count
  if is_different {
    expect Set.of(counted.map(each => world.said(each))).size == count
  }

  expect most_separate(counted, world.words.size) == count
}

// Each canceled match has a cause, which is one of the model's reasons for that very match.
fn expect_causes(world: World, rules: policy.Policy, post: Post, group: Group, found: Found) {
  for exhibit in group.exhibits {
    reasons = found.reasons.get(world.passage_at(post, exhibit.span))
    expect (exhibit.cause is none) == (reasons is none)
    if exhibit.cause is some(cause) and reasons is some(fair) {
      exception = rules.search.exceptions[cause.exception]
      expect fair.has(Reason {
        line: exception.line,
        wording: exception.wording,
        target: world.passage_at(post, cause.target),
        by: world.passage_at(post, cause.by),
      })
    }
  }
}

fn expect_agreement(world: World, draft: Draft) {
  var found = List<Found>()
  for definition in draft.definitions { found.push(world.evaluate(definition, found)) }
  chosen = draft.rules.find_where(
    rule => rule.thresholds.all(
      each => world.count(found[each.name], each.is_different) >= each.at_least
    )
  )

  rules = policy.parse(draft.source())
  post = Post(world.text)
  reviewed = review(rules, post)
  expect reviewed.rule == chosen
  expect reviewed.queue == if chosen is some(at) { draft.rules[at].queue } else { "none" }

  var in_review = List<Group>()
  built_in = if world.handles.is_empty() { 2 } else { 3 }
  for at, group in evidence.all_groups(rules, reviewed)[built_in..] {
    naming = draft.rules.map(rule => rule.thresholds.filter(each => each.name == at))
    is_asked = naming.any(thresholds => thresholds.any(each => each.is_different))
    expect group.name == "p{at}"
    expect group.different_count == if is_asked { world.count(found[at], true) } else { none }
    expect_group(
      world,
      post,
      group,
      found[at],
      if chosen is some(rule) { naming[rule] } else { [] },
    )
    expect_causes(world, rules, post, group, found[at])
    is_named = naming.any(thresholds => not thresholds.is_empty())
    if is_named and not found[at].listed.is_empty() { in_review.push(group) }
  }

  expect reviewed.findings.size == found.size + 7
  expect evidence.groups(rules, reviewed) == in_review
}

// A move applies an operator to the passage so far, and to an operand or else to that passage
// again. `is_reversed` puts the passage so far on the operator's right.
data Move { operator: Operator, operand: Operand?, is_reversed: Bool }

fn chain(start: Operand, moves: [Move]) -> Draft {
  var definitions: List<Expression> = [:operand(start)]
  for at, move in moves {
    so_far = Expression.name(at)
    other = if move.operand is some(operand) { Expression.operand(operand) } else { so_far }
    (left, right) = if move.is_reversed { (other, so_far) } else { (so_far, other) }
    definitions.push(:apply(left, move.operator, right))
  }

  Draft {
    definitions,
    rules: [
      Rule { queue: "many", thresholds: [Threshold { at_least: 2, name: moves.size }] },
      Rule { queue: "one", thresholds: [Threshold { at_least: 1, name: moves.size }] },
    ],
  }
}

type Parts = List<(Joint, Word)> where it.size <= 12
type Moves = List<Move> where it.size <= 4

test "any policy agrees with the model" (parts: Parts, start: Operand, moves: Moves) {
  expect_agreement(build(parts), chain(start, moves))
}

test "any policy that asks for different passages agrees with the model" (
  parts: Parts,
  start: Operand,
  moves: Moves,
) {
  var draft = chain(start, moves)
  for edit rule in draft.rules { rule.thresholds[0].is_different = true }
  expect_agreement(build(parts), draft)
}

fn operators_with(limit: Limit) -> List<Operator> {
  var checks: List<Test> = [:inside, :containing, :overlapping, :before(limit), :after(limit)]
  var operators: List<Operator> = [:either]
  if Nearness.of(limit) is some(nearness) { checks.push(:near(nearness)) }
  if Distance.of(limit) is some(distance) { operators.extend([:then(distance), :both(distance)]) }
  for check in checks { operators.extend([:keep(check), :unless(check)]) }
  operators
}

// Generated policies often find nothing, so this tries each operator on a post that's full of
// matches.
test "each operator agrees with the model, on either side of canceled matches" {
  world = build([
    (:space, :no),
    (:space, :pay),
    (:space, :card),
    (:comma, :bold_pay),
    (:quotation_mark, :pay),
    (:space, :odd_card),
    (:stop, :no),
    (:quotation_mark, :card),
    (:space, :pay),
    (:stop, :card),
  ])
  limit = Limit { words: each(none, 0, 2), same_sentence: each(false, true) }

  opening: List<Move> = [
    Move {
      operator: :then(Limit { words: 1, same_sentence: false }),
      operand: :card,
      is_reversed: false,
    },
    Move { operator: :unless(:inside), operand: :quotation, is_reversed: false },
  ]
  is_reversed = each(false, true)
  for operator in operators_with(limit) {
    for at in 0..=Operand.all.size {
      move = Move { operator, operand: Operand.all.get(at), is_reversed }
      expect_agreement(world, chain(:pay, opening + [move]))
    }
  }
}

fn pick<T: Copy>(edit rng: random.Rng, choices: [T]) -> T { choices[rng.below(choices.size)] }

// `names` is the number of earlier definitions.
fn draw_expression(edit rng: random.Rng, depth: Int, names: Size) -> Expression {
  if depth == 0 or rng.chance(0.15) {
    if names > 0 and rng.chance(0.3) { return :name(rng.below(names)) }
    return :operand(pick(edit rng, Operand.all))
  }

  left = draw_expression(edit rng, depth - 1, names)
  if rng.chance(0.1) { return :parenthesized(left) }

  words: Gap? = if rng.chance(0.3) { none } else { rng.below(4) }
  operators = operators_with(Limit { words, same_sentence: rng.chance(0.3) })
  operator = if rng.chance(0.3) { Operator.either } else { pick(edit rng, operators) }
  :apply(left, operator, draw_expression(edit rng, rng.below(depth), names))
}

fn draw_policy(edit rng: random.Rng) -> Draft {
  var draft = Draft { definitions: [], rules: [] }
  for names in 0..3 { draft.definitions.push(draw_expression(edit rng, 3, names)) }
  for _ in 0..rng.below(5) {
    var rule = Rule { queue: "q{rng.below(3)}", thresholds: [] }
    for _ in 0..=rng.below(3) {
      rule.thresholds.push(Threshold {
        at_least: 1 + rng.below(3),
        name: rng.below(3),
        is_different: rng.chance(0.3),
      })
    }

    draft.rules.push(rule)
  }

  draft
}

fn draw_world(edit rng: random.Rng) -> World {
  var parts = List<(Joint, Word)>()
  for _ in 0..10 {
    joint = if rng.chance(0.4) { Joint.space } else { pick(edit rng, Joint.all) }
    parts.push((joint, pick(edit rng, Word.all)))
  }

  build(parts)
}

// These are drawn from a seed, so that every post is full and every expression has some depth.
test "nested expressions and rules with several thresholds agree with the model" (seed: u64) {
  var rng = random.new(seed)
  for _ in 0..5 {
    world = draw_world(edit rng)
    expect_agreement(world, draw_policy(edit rng))
  }
}
