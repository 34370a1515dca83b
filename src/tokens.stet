// Splits a policy into tokens, and hands them to the parser one at a time.
import scan

// A mistake in a policy. `offset` is its position in bytes.
pub data Mistake { message: Text, offset: Size }

pub type Kind = word | number | phrase | symbol | end

// `text` is the token as it was written, so a phrase has its quotation marks.
pub data Token { kind: Kind, text: Text, offset: Size, line: Int }

pub fn Token.mistake(self, message: Str) -> Mistake { Mistake { message, offset: @offset } }

pub fn Token.unexpected(self, expected: Str) -> Mistake {
  found = match @kind {
    :end => "the end of the policy"
    :phrase => "the phrase {@text}"
    :word | :number | :symbol => "'{@text}'"
  }

  @mistake("expected {expected}, but found {found}")
}

pub type Tokens { all: List<Token>, pub readonly position: Size = 0 } where position < all.size

const word_bytes = ascii_set_where(byte => byte is 'a'..='z' | 'A'..='Z' | '0'..='9' | '_' | '-')
const phrase_ends = ascii_set("\"\n")

pub fn Tokens.new(source: Str) -> Tokens {
  lines = scan.LineIndex(source)
  var scanner = scan.new(source, scan.Comments { line: "#" }), all = List<Token>()
  loop {
    _ = scanner.skip_to_token()
    offset = scanner.offset()
    kind = eat_token(edit scanner)
    all.push(Token { kind, text: scanner.text_since(offset), offset, line: lines.line_at(offset) })
    if kind is :end { return Tokens { all } }
  }
}

fn eat_token(edit scanner: scan.Scanner) -> Kind {
  offset = scanner.offset()
  first = scanner.peek() else return :end
  if scanner.eat("(") or scanner.eat(")") or scanner.eat("=") { return :symbol }
  if scanner.eat("\"") {
    _ = scanner.eat_until_one_of(phrase_ends)
    if scanner.eat("\"") { return :phrase }
    fail Mistake { message: "this phrase has no closing quotation mark on its line", offset }
  }

  if first is '“' | '”' | '‘' | '\'' {
    fail Mistake { message: "put a phrase between straight double quotation marks", offset }
  }

  if first is not 'a'..='z' | 'A'..='Z' | '0'..='9' {
    fail Mistake { message: "'{first}' can only be used inside a phrase", offset }
  }

  if scanner.eat_while(word_bytes).bytes.all(byte => byte.is_digit()) { :number } else { :word }
}

pub fn Tokens.peek(self) -> read Token { @all[@position] }

// Returns the token after the one that `peek` does, unless that one is the end.
pub fn Tokens.peek_second(self) -> read Token? { @all.get(@position + 1) }

// The last token marks the end, and is never passed.
pub fn Tokens.next(edit self) -> Token {
  token = @all[@position]
  if @position + 1 < @all.size { @position += 1 }
  token
}

// Takes a keyword or a symbol if it comes next, and returns whether it did.
pub fn Tokens.eat(edit self, text: Str) -> Bool {
  if @peek().text != text { return false }
  _ = @next()
  true
}

// Takes each of the keywords or symbols in `texts`, which has spaces between them.
pub fn Tokens.eat_all(edit self, texts: Str) {
  for text in texts.words() {
    if not @eat(text) { fail @peek().unexpected("'{text}'") }
  }
}

pub fn Tokens.number(edit self) -> Size {
  token = @next()
  if token.kind is not :number { fail token.unexpected("a number") }
  number = token.text.to_int() else fail token.mistake("this number is too large")
  Size.of(number) else fail token.mistake("this number is too large")
}

// Returns the tokens that were taken since a position, on one line and without comments.
pub fn Tokens.wording_since(self, start: Size) -> Text {
  var wording = ""
  for at in start..@position {
    if at > start and @all[at - 1].text != "(" and @all[at].text != ")" { wording.push(' ') }
    wording.add(@all[at].text)
  }

  wording
}
