import ./samples { lone }

// Lists the stages, with each operand's position after an @.
fn stages_of(text: Str) -> Text? {
  stages = (try parse(text)).stages.map(stage => match stage {
    :number(written, _) => "{written}"
    :negation(operand) => "-@{operand}"
    :operation(left, operator, right) => "@{left}{operator.symbol}@{right}"
  })

  stages.join(" ")
}

test "* and / bind tighter, and otherwise it goes left to right" {
  expect stages_of("1-2-3") == "1 2 @0-@1 3 @2-@3"
  expect stages_of("1/2*3") == "1 2 @0/@1 3 @2*@3"
  expect stages_of("1+2*3") == "1 2 3 @1*@2 @0+@3"
  expect stages_of(" ( 1 + 2 ) * ((3)) ") == "1 2 @0+@1 3 @2*@3"
}

test "a sign belongs to its number or its exponent, and only a minus before ( is a stage" {
  expect stages_of("1--2") == "1 -2 @0-@1"
  expect stages_of("+1E-2-.5e+3") == "+1E-2 .5e+3 @0-@1"
  expect stages_of("-Infinity-nan") == "-Infinity nan @0-@1"
  expect stages_of("1-(2)") == "1 2 @0-@1"
  expect stages_of("1--(2)") == "1 2 -@1 @0-@2"
  expect stages_of("-(1)*2") == "1 -@0 2 @1*@2"
}

test "a pattern's e is a digit, so a sign after it is an operator" {
  expect stages_of("0x3f80000e-1") == "0x3f80000e 1 @0-@1"
  expect stages_of("0X3F80000E+1e+1") == "0X3F80000E 1e+1 @0+@1"
  expect stages_of("0x3ff000000000000e--1") == "0x3ff000000000000e -1 @0-@1"
}

test "a malformed calculation is refused" {
  text = each(
    "",
    "()",
    "1+",
    "*1",
    "(1+2",
    "1+2)",
    "2(3)",
    "(2)3",
    "(2)(3)",
    "1**2",
    "--1",
    "1 2",
    "1---2",
    "- 1",
    "1*- 2",
    "- (1)",
    "+(1)",
    "--(1)",
    "1e+ 2",
    "1e +2",
    "1e+(2)",
    "1e+2e+3",
    "1.2.3+4",
    "1\t+2",
    "1+\n2",
    "1+−2",
    "1+2é",
    "1,5+2",
    "0x10+1",
    "1--0x3f800000",
    "(+0x3f800000)",
    "1e-0x3f800000",
    "0x3f80000e+e",
    "2^3",
  )
  expect parse(text) is none
}

test "the text is kept, trimmed" {
  expect parse(" 1 +  2\n").map(parsed => parsed.text) == "1 +  2"
}

type Tree = leaf(u8) | minus(Tree) | bracket(Tree) | node(Tree, Operator, Tree, spaces: u8)

const leaves: List<Text> = [
  "1", "-2", "+3.", ".5e-7", "-6E+2", "7e1", "inf", "-NaN", "0x3e80000e", "0X3FE000000000099E",
]

fn Tree.binding(self) -> Int {
  match self {
    :node(_, :add | :subtract, _, _) => 0
    :node(_, _, _, _) => 1
    else => 2
  }
}

// Writes the tree with no more parentheses than it needs, and adds the stages that it should have.
fn Tree.write(self, least_binding: Int, edit stages: List<Stage>) -> Text {
  text = match self {
    :leaf(choice) => {
      written = leaves[choice % leaves.size]
      stages.push(:number(written, lone(written)))
      "{written}"
    }
    :minus(inner) => {
      written = inner.write(0, edit stages)
      stages.push(:negation(stages.size - 1))
      "-({written})"
    }
    :bracket(inner) => "( {inner.write(0, edit stages)} )"
    :node(left, operator, right, spaces) => {
      before = left.write(@binding(), edit stages)
      left_stage = stages.size - 1
      after = right.write(@binding() + 1, edit stages)
      stages.push(:operation(left_stage, operator, stages.size - 1))
      "{before}{" ".repeat(spaces % 2)}{operator.symbol}{" ".repeat(spaces % 3)}{after}"
    }
  }

  if @binding() < least_binding { "({text})" } else { text }
}

test "a calculation is read as the tree that it was written from" (tree: Tree) {
  var stages = List<Stage>()
  text = tree.write(0, edit stages)
  is_too_big = stages.count(stage => stage is :number(_, _)) > 50 or text.size > 2_000
  expect parse(text).map(parsed => parsed.stages) == if is_too_big { none } else { stages }
}

fn sum_of(term: Str, count: Size) -> Text { List.filled(count, "{term}").join("+") }

test "a calculation may go right up to each limit" {
  text = each(
    sum_of("-1e+1", 50),
    sum_of("0x3f80000e", 50),
    "0x3e800000*0X3FE0000000000401*0x3f80000e-401",
    "  1+{"0".repeat(1_998)}  ",
    "{"(".repeat(999)}12{")".repeat(999)}",
    "1e400*1E-400",
    "100e+{"0".repeat(30)}400*.01e-400",
  )
  expect broken_limits(text).is_empty() and parse(text) is not none
}

test "a calculation that's over a limit is refused, and just that limit is given" {
  (text, limit) = each(
    (sum_of("1", 51), Limit.numbers),
    (sum_of("NaN", 51), Limit.numbers),
    (sum_of("0x3f80000e", 51), Limit.numbers),
    ("0x3f80000e-1e401", Limit.exponent),
    ("1+{"0".repeat(1_999)}", Limit.characters),
    ("1{" ".repeat(1_998)}+1", Limit.characters),
    ("1e401*1", Limit.exponent),
    ("1*0.01E+401", Limit.exponent),
    ("(0e-401)", Limit.exponent),
    ("1+1e{"9".repeat(30)}", Limit.exponent),
  )
  expect broken_limits(text) == [limit] and parse(text) is none
}

test "every broken limit is given, even if the calculation is malformed too" {
  expect broken_limits(")" + sum_of("1e401", 400)) == Limit.all
}

test "a mistake that breaks no limit is given none" {
  text = each("1e401x+1", "1e+", sum_of("x", 51), "1+{"é".repeat(1_998)}", "-{"1".repeat(3_000)}x")
  expect broken_limits(text).is_empty() and parse(text) is none
}

test "a mistyped pattern has no exponent to break the limit" {
  text = each("0x3e80000+1", "1*-0x3e800000", "0x1e+401", "-0x3e800000")
  expect broken_limits(text).is_empty() and parse(text) is none
}

// Each of these would break a limit, if it were in a calculation.
const large_numbers: List<(Text, Limit)> = [
  ("1e401", :exponent),
  ("-+1.5E-500", :exponent),
  ("3.14159{" 14159".repeat(59)}", :numbers),
  ("-0.{"3".repeat(2_100)}e+1", :characters),
]

test "a stray character anywhere in a lone number breaks no limit" (
  drawn: Char,
  ascii: u8,
  place: u16,
) {
  stray = each(drawn, Char(ascii % 128))
  (number, _) = each(large_numbers)
  at = place % (number.size + 1)

  // A sign that's parted from the start or from its e is an operator too.
  if stray is '(' | ')' | '*' | '/' | '+' | '-' or number.get(at) is some('+' | '-') { return }
  expect broken_limits("{number[..at]}{stray}{number[at..]}").is_empty()
}

test "an operator or a parenthesis brings in the limits, whatever else is mistyped" (stray: Char) {
  (number, limit) = each(large_numbers)
  mark = each("(", ")", "*", "/", "1+", "1 -", "1e -", "1e+-", "0x3f80000e-", "0X3F80000E+")
  text = each("{stray} {mark}{number}", "{number} {stray} {mark}")
  expect broken_limits(text) == [limit]
}

test "leading signs, and a sign straight after an e that isn't a pattern's, aren't operators" {
  text = each(" +-+1e401 ", "1e401,e-5", "1e+2E-3 1e401", "0x1,1e-500", "10x1e-5 1e401")
  expect broken_limits(text).is_empty() and parse(text) is none
}

test "a stray x doesn't make a decimal a pattern, but a pattern that lacks a digit is still one" {
  expect broken_limits("-0X.{"3".repeat(2_100)}e+1").is_empty()
  expect broken_limits("0x3f8000e-1e401") == [Limit.exponent]
}
