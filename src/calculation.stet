// Reads a calculation such as 0.1 + 0.2 into its stages.
import ./arithmetic { Operator }
import ./decimals
import ./typed { Typed }

// An operand is the position of an earlier stage.
pub type Stage =
  | number(text: Text, Typed)
  | negation(operand: Size)
  | operation(left: Size, Operator, right: Size)

// The last stage gives the result.
pub type Calculation { pub readonly text: Text, pub readonly stages: List<Stage> }

pub fn parse(text: Str) -> Calculation? {
  trimmed = text.trim()
  var parser = Parser { rest: trimmed }
  _ = try parser.read_sum()
  if not parser.rest.is_empty() { return none }
  Calculation { text: trimmed, stages: parser.stages }
}

// Each of its `read` methods returns the position of the stage that stands for what it read, or
// none if the text is malformed.
type Parser { rest: Str, stages: List<Stage> = [] }

fn Parser.read_sum(edit self) -> Size? {
  var left = try @read_product()
  while @eat_operator([:add, :subtract]) is some(operator) {
    right = try @read_product()
    left = @push(:operation(left, operator, right))
  }

  left
}

fn Parser.read_product(edit self) -> Size? {
  var left = try @read_operand()
  while @eat_operator([:multiply, :divide]) is some(operator) {
    right = try @read_operand()
    left = @push(:operation(left, operator, right))
  }

  left
}

fn Parser.read_operand(edit self) -> Size? {
  is_negated = @eat("-(")
  if not is_negated and not @eat("(") { return @read_number() }
  inner = try @read_sum()
  if not @eat(")") { return none }
  if is_negated { @push(:negation(inner)) } else { inner }
}

fn Parser.read_number(edit self) -> Size? {
  (_, unsigned) = decimals.split_sign(@rest)
  text = @rest.first_bytes(@rest.size - unsigned.size + word_size(unsigned))
  number = try typed.parse(text)
  @rest = @rest[text.size..]
  @push(:number(text, number))
}

fn Parser.push(edit self, take stage: Stage) -> Size {
  @stages.push(stage)
  @stages.size - 1
}

fn Parser.eat_operator(edit self, choices: [Operator]) -> Operator? {
  for operator in choices {
    if @eat(operator.symbol) { return operator }
  }

  none
}

// Skips any spaces, and then the token if that's next.
fn Parser.eat(edit self, token: Str) -> Bool {
  @rest = @rest[@rest.skip(0, " ")..]
  @rest = @rest.strip_prefix(token) else return false
  true
}

const word_characters = ascii_set_where(c => c is '0'..='9' | '.' | 'a'..='z' | 'A'..='Z')

// How much of the text's start could be one number with no sign. No number ends in an e, so a sign
// after one is the exponent's.
fn word_size(text: [u8]) -> Size {
  size = text.skip(0, word_characters)
  if text[..size].last() is some('e' | 'E') and text.get(size) is some('+' | '-') {
    return text.skip(size + 1, word_characters)
  }

  size
}
