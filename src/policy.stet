// Parses a whole policy: its named passages, and the rules that choose a queue.
//
//     policy    = { "let" NAME "=" expression | rule } "otherwise" NAME
//     rule      = "queue" NAME "when" threshold { "and" threshold }
//     threshold = ["at least" NUMBER ["different"]] NAME
import ./expressions { Named, Parser, is_name }
import ./search { Search }

// `passage` is a position in the policy's `passages`. `is_different` leaves its repeats out.
pub data Threshold { passage: Size, at_least: Size, is_different: Bool = false } where at_least > 0

pub data Rule { queue: Text, line: Int, thresholds: List<Threshold> }

pub data Policy {
  search: Search,
  passages: List<Named>,  // The built-in ones come first.
  rules: List<Rule>,
  fallback: Text,  // The queue for a post that meets no rule.
}

pub fn parse(source: Str) -> Policy {
  var parser = Parser(source), rules = List<Rule>()
  while not parser.tokens.eat("otherwise") {
    if parser.tokens.eat("let") {
      parser.definition()
    } else if parser.tokens.peek().text == "queue" {
      rules.push(parse_rule(edit parser))
    } else {
      fail parser.tokens.peek().unexpected("'let', 'queue' or a final 'otherwise QUEUE'")
    }
  }

  fallback = parser.name("a queue's name").text
  if parser.tokens.peek().kind is not :end {
    fail parser.tokens.peek().unexpected("the policy to end after its 'otherwise'")
  }

  Policy { search: parser.search, passages: parser.passages, rules, fallback }
}

fn parse_rule(edit parser: Parser) -> Rule {
  line = parser.tokens.next().line
  queue = parser.name("a queue's name").text
  parser.tokens.eat_all("when")
  var thresholds: List<Threshold> = [parse_threshold(edit parser)]
  while parser.tokens.eat("and") { thresholds.push(parse_threshold(edit parser)) }
  Rule { queue, line, thresholds }
}

fn parse_threshold(edit parser: Parser) -> Threshold {
  var at_least: Size = 1, is_different = false
  if parser.tokens.eat("at") {
    parser.tokens.eat_all("least")
    number = copy parser.tokens.peek()
    at_least = parser.tokens.number()
    if at_least == 0 {
      fail number.mistake("every post would meet a threshold of 0")
    }

    // With no name after it, "different" is the name.
    if parser.tokens.peek_second() is some(second) and is_name(second) {
      is_different = parser.tokens.eat("different")
    }
  }

  name = parser.name("the name of a passage")
  Threshold { passage: parser.look_up(name), at_least, is_different }
}
