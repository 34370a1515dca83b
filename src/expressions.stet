// Parses the expressions that define passages, and adds their steps to a search.
//
//     expression = choice { operation }
//     operation  = ("then" | "with") choice reach | ["unless"] placement choice [reach] | to
//     to         = "to" HOST { "or" HOST }
//     choice     = operand { "or" operand }
//     operand    = PHRASE | NAME | "(" expression ")"
//     reach      = ["within" NUMBER "words"] ["in the same sentence"]
import ./addresses
import ./items
import ./phrases { Phrase }
import ./relation { Placement, Reach, Relation }
import ./search { Exception, Search, StepId }
import ./sites { Sites }
import ./tokens { Token, Tokens }

// A policy may take the name of a kind of item for a passage of its own, and of no other built-in.
pub type Status = ordinary | item | replaced_item

pub data Named { name: Text, step: StepId, status: Status }

pub type Parser {
  pub tokens: Tokens,
  pub readonly search: Search,
  pub readonly passages: List<Named>,
  positions: Map<Text, Size>,  // Where each name is in `passages`.
}

pub fn Parser.new(source: Str) -> Parser {
  var parser = Parser { tokens: Tokens(source), search: Search(), passages: [], positions: Map() }
  sentences = parser.search.add(:sentences)
  parser.define("sentence", sentences)
  quotations = parser.search.add(:quotations)
  parser.define("quotation", quotations)
  for kind in items.Kind.all {
    step = parser.search.add(:items(kind))
    parser.define(kind.name, step, :item)
  }

  parser
}

fn Parser.define(edit self, name: Str, step: StepId, status: Status = :ordinary) {
  @positions[name] = @passages.size
  @passages.push(Named { name, step, status })
}

// The other words of the language, such as "words", can't be confused with a name.
fn is_keyword(word: Str) -> Bool {
  Placement.from_name(word) is not none
    or word is "let" | "queue" | "when" | "otherwise" | "and" | "at"
    or word is "or" | "then" | "with" | "unless" | "within" | "in"
}

pub fn is_name(token: Token) -> Bool { token.kind is :word and not is_keyword(token.text) }

pub fn Parser.name(edit self, expected: Str) -> Token {
  token = @tokens.next()
  if not is_name(token) { fail token.unexpected(expected) }
  token
}

// Returns a position in `passages`.
pub fn Parser.look_up(self, name: Token) -> Size {
  @positions.get(name.text)
    else fail name.mistake("no passage named '{name.text}' is defined above")
}

// Parses `NAME = expression`.
pub fn Parser.definition(edit self) {
  name = @name("a name for the passage")
  if @positions.get(name.text) is some(earlier) {
    if @passages[earlier].status is not :item {
      fail name.mistake("'{name.text}' is already defined")
    }

    @passages[earlier].status = :replaced_item
  }

  @tokens.eat_all("=")
  step = @expression() catch TooDeep(_) {
    fail @tokens.peek().mistake("parentheses nest too deeply here, so give a part its own name")
  }

  @define(name.text, step)
}

fn Parser.expression(edit self) -> StepId {
  max_depth 500

  var subject = @choice()
  loop {
    next = @tokens.peek()
    match next.text[..] {
      "then" | "with" => subject = @join(subject)
      "unless" => subject = @exception(subject)
      "to" => subject = @destination(subject)
      "or" => fail next.mistake("use parentheses to show what this 'or' applies to")
      word if Placement.from_name(word) is not none => {
        (relation, context) = @relation()
        subject = @search.add(:keeping(subject, relation, context))
      }
      else => return subject
    }
  }
}

fn Parser.join(edit self, first: StepId) -> StepId {
  operator = @tokens.next()
  second = @choice()
  reach = @reach()

  // With no distance, a long post would have a passage for every pair of its matches.
  if reach.max_gap is none {
    fail operator.mistake("'{operator.text}' needs a distance, such as 'within 5 words'")
  }

  in_order = @search.add(:then(first, second, reach))
  if operator.text == "then" { return in_order }

  reversed = @search.add(:then(second, first, reach))
  @search.add(:either(in_order, reversed))
}

fn Parser.exception(edit self, subject: StepId) -> StepId {
  start = @tokens.position
  line = @tokens.next().line
  (relation, context) = @relation()
  exception = @search.add_exception(Exception { line, wording: @tokens.wording_since(start) })
  @search.add(:unless(subject, relation, context, exception))
}

fn Parser.destination(edit self, subject: StepId) -> StepId {
  @tokens.eat_all("to")
  var sites = Sites()
  loop {
    token = @tokens.next()
    host = token.text.trim_chars("\"")
    if token.kind is not :phrase or not addresses.is_host(host) {
      fail token.unexpected("a quoted host, such as \"bank.example\"")
    }

    sites.add(host)
    if not @tokens.eat("or") { return @search.add(:to(subject, sites)) }
  }
}

fn Parser.relation(edit self) -> (Relation, StepId) {
  operator = @tokens.next()
  placement = Placement.from_name(operator.text)
    else fail operator.unexpected("inside, containing, overlapping, before, after or near")
  context = @choice()
  reach = @reach()
  is_limited = reach != Reach {}
  if placement is :inside | :containing | :overlapping and is_limited {
    fail operator.mistake("'{operator.text}' can't have a distance or a sentence limit")
  }

  if placement is :near and not is_limited {
    fail operator.mistake("'near' needs 'within N words', 'in the same sentence' or both")
  }

  (Relation { placement, reach }, context)
}

fn Parser.reach(edit self) -> Reach {
  var reach = Reach {}
  if @tokens.eat("within") {
    reach.max_gap = @tokens.number()
    if not @tokens.eat("word") { @tokens.eat_all("words") }
  }

  if @tokens.eat("in") {
    @tokens.eat_all("the same sentence")
    reach.same_sentence = true
  }

  reach
}

// All of a choice's phrases become one step, so that a long word list costs no more than one word.
fn Parser.choice(edit self) -> StepId {
  var phrases = List<Phrase>(), steps = List<StepId>()
  loop {
    if @tokens.peek().kind is :phrase {
      phrases.push(read_phrase(@tokens.next()))
    } else if @tokens.eat("(") {
      steps.push(@expression())
      @tokens.eat_all(")")
    } else {
      name = @name("a phrase, a name or '('")
      steps.push(@passages[@look_up(name)].step)
    }

    if not @tokens.eat("or") { break }
  }

  if not phrases.is_empty() { steps.push(@search.add_phrases(phrases)) }
  var all = steps[0]
  for step in steps[1..] { all = @search.add(:either(all, step)) }
  all
}

fn read_phrase(token: Token) -> Phrase {
  Phrase.read(token.text.trim_chars("\""))
    else fail token.mistake("this phrase has no words, and punctuation is ignored")
}
