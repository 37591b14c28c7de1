import ./samples { lone }

// Lists the stages, with each operand's position after an @.
fn stages_of(text: Str) -> Text? {
  stages = (try parse(text)).stages.map(stage => match stage {
    :number(written, _) => "{written}"
    :negation(operand) => "-@{operand}"
    :operation(left, operator, right) => "@{left}{operator.symbol}@{right}"
  })

  stages.join(" ")
}

test "* and / bind tighter, and otherwise it goes left to right" {
  expect stages_of("1-2-3") == "1 2 @0-@1 3 @2-@3"
  expect stages_of("1/2*3") == "1 2 @0/@1 3 @2*@3"
  expect stages_of("1+2*3") == "1 2 3 @1*@2 @0+@3"
  expect stages_of(" ( 1 + 2 ) * ((3)) ") == "1 2 @0+@1 3 @2*@3"
}

test "a sign belongs to its number or its exponent, and only a minus before ( is a stage" {
  expect stages_of("1--2") == "1 -2 @0-@1"
  expect stages_of("+1E-2-.5e+3") == "+1E-2 .5e+3 @0-@1"
  expect stages_of("-Infinity-nan") == "-Infinity nan @0-@1"
  expect stages_of("1-(2)") == "1 2 @0-@1"
  expect stages_of("1--(2)") == "1 2 -@1 @0-@2"
  expect stages_of("-(1)*2") == "1 -@0 2 @1*@2"
}

test "a pattern's e is a digit, so a sign after it is an operator" {
  expect stages_of("0x3f80000e-1") == "0x3f80000e 1 @0-@1"
  expect stages_of("0X3F80000E+1e+1") == "0X3F80000E 1e+1 @0+@1"
  expect stages_of("0x3ff000000000000e--1") == "0x3ff000000000000e -1 @0-@1"
}

test "a malformed calculation is refused" {
  text = each(
    "",
    "()",
    "1+",
    "*1",
    "(1+2",
    "1+2)",
    "2(3)",
    "(2)3",
    "(2)(3)",
    "1**2",
    "--1",
    "1 2",
    "1---2",
    "- 1",
    "1*- 2",
    "- (1)",
    "+(1)",
    "--(1)",
    "1e+ 2",
    "1e +2",
    "1e+(2)",
    "1e+2e+3",
    "1.2.3+4",
    "1\t+2",
    "1+\n2",
    "1+−2",
    "1+2é",
    "1,5+2",
    "0x10+1",
    "1--0x3f800000",
    "(+0x3f800000)",
    "1e-0x3f800000",
    "0x3f80000e+e",
    "2^3",
  )
  expect parse(text) is none
}

test "the text is kept, trimmed" {
  expect parse(" 1 +  2\n").map(parsed => parsed.text) == "1 +  2"
}

type Tree = leaf(u8) | minus(Tree) | bracket(Tree) | node(Tree, Operator, Tree, spaces: u8)

const leaves: List<Text> = [
  "1", "-2", "+3.", ".5e-7", "-6E+2", "7e1", "inf", "-NaN", "0x3e80000e", "0X3FE000000000099E",
]

fn Tree.binding(self) -> Int {
  match self {
    :node(_, :add | :subtract, _, _) => 0
    :node(_, _, _, _) => 1
    else => 2
  }
}

// Writes the tree with no more parentheses than it needs, and adds the stages that it should have.
fn Tree.write(self, least_binding: Int, edit stages: List<Stage>) -> Text {
  text = match self {
    :leaf(choice) => {
      written = leaves[choice % leaves.size]
      stages.push(:number(written, lone(written)))
      "{written}"
    }
    :minus(inner) => {
      written = inner.write(0, edit stages)
      stages.push(:negation(stages.size - 1))
      "-({written})"
    }
    :bracket(inner) => "( {inner.write(0, edit stages)} )"
    :node(left, operator, right, spaces) => {
      before = left.write(@binding(), edit stages)
      left_stage = stages.size - 1
      after = right.write(@binding() + 1, edit stages)
      stages.push(:operation(left_stage, operator, stages.size - 1))
      "{before}{" ".repeat(spaces % 2)}{operator.symbol}{" ".repeat(spaces % 3)}{after}"
    }
  }

  if @binding() < least_binding { "({text})" } else { text }
}

test "a calculation is read as the tree that it was written from" (tree: Tree) {
  var stages = List<Stage>()
  text = tree.write(0, edit stages)
  is_too_big = stages.count(stage => stage is :number(_, _)) > 50 or text.size > 2_000
  expect parse(text).map(parsed => parsed.stages) == if is_too_big { none } else { stages }
}
