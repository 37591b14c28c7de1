// Reads a calculation such as 0.1 + 0.2 into its stages.
import ./arithmetic { Operator }
import ./decimals
import ./limits
import ./numbers { Number }
import ./words

// An operand is the position of an earlier stage.
pub type Stage =
  | number(text: Text, Number)
  | negation(operand: Size)
  | operation(left: Size, Operator, right: Size)

// The last stage gives the result.
pub type Calculation { pub readonly text: Text, pub readonly stages: List<Stage> }
  claim @stages.size > 0 and are_well_formed(@stages)

// Whether each number is just what its text says, and each other stage comes after its operands.
pub spec fn are_well_formed(stages: [Stage]) -> Bool {
  every at, stage in stages {
    match stage {
      :number(text, number) => number.is_written(text.trim().lower_ascii())
      :negation(operand) => operand < at
      :operation(left, _, right) => left < at and right < at
    }
  }
}

pub fn parse(text: Str) -> Calculation? {
  claim if result is some(parsed) { parsed.text == text.trim() }

  if not limits.exceeded_by(text).is_empty() { return none }
  trimmed = text.trim()
  var parser = Parser { rest: trimmed }
  _ = try parser.read_sum()
  if not parser.rest.is_empty() { return none }
  Calculation { text: trimmed, stages: parser.stages }
}

// Each of its `read` methods returns the position of the stage that stands for what it read, or
// none if the text is malformed.
type Parser { rest: Str, stages: List<Stage> = [] }
  claim are_well_formed(@stages)

spec fn Parser.has_added(self, before: Parser, position: Size?) -> Bool {
  if position is some(at) { before.stages.size <= at and at == @stages.size - 1 } else { true }
}

fn Parser.read_sum(edit self) -> Size? {
  claim @has_added(old self, result)

  var left = try @read_product()
  while @eat_operator([:add, :subtract]) is some(operator) {
    right = try @read_product()
    left = @push(:operation(left, operator, right))
  }

  left
}

fn Parser.read_product(edit self) -> Size? {
  claim @has_added(old self, result)

  var left = try @read_operand()
  while @eat_operator([:multiply, :divide]) is some(operator) {
    right = try @read_operand()
    left = @push(:operation(left, operator, right))
  }

  left
}

fn Parser.read_operand(edit self) -> Size? {
  claim @has_added(old self, result)

  is_negated = @eat("-(")
  if not is_negated and not @eat("(") { return @read_number() }
  inner = try @read_sum()
  if not @eat(")") { return none }
  if is_negated { @push(:negation(inner)) } else { inner }
}

fn Parser.read_number(edit self) -> Size? {
  (_, unsigned) = decimals.split_sign(@rest)
  text = @rest.first_bytes(@rest.size - unsigned.size + words.size_of_first(unsigned))
  number = try numbers.parse(text)
  @rest = @rest[text.size..]
  @push(:number(text, number))
}

fn Parser.push(edit self, take stage: Stage) -> Size {
  proved require are_well_formed(@stages + [stage])

  @stages.push(stage)
  @stages.size - 1
}

fn Parser.eat_operator(edit self, choices: [Operator]) -> Operator? {
  for operator in choices {
    if @eat(operator.symbol) { return operator }
  }

  none
}

// Skips any spaces, and then the token if that's next.
fn Parser.eat(edit self, token: Str) -> Bool {
  @rest = @rest[@rest.skip(0, " ")..]
  @rest = @rest.strip_prefix(token) else return false
  true
}
