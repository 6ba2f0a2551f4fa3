import ./graph { Graph }
import ./inputs { Inputs }
import ./samples { apply, choose, compare, input, number }

// Counts the instructions that pass a test, and the slots, on two full-size grids.
fn counts(formula: Graph, is_counted: fn(Op) -> Bool) -> (Int, Int) {
  var inputs = Inputs()
  inputs.set("a", [2], [0, 1])
  inputs.set("b", [2], [1, 0])
  code = Program(terms.bind(formula.nodes, inputs), [2]).code
  (code.instructions.count(instruction => is_counted(instruction.op)), code.slots.size)
}

test "a long formula runs in as few slots as a short one" {
  var sum = input("b")
  for n in 1..=each(100, 1000) {
    sum = apply(:add, sum, apply(:multiply, input("a"), number(n)))
  }

  (_, slot_count) = counts(sum, _ => false)
  expect slot_count == most_constants + 5
}

test "a repeated subformula has one instruction, and its inputs are loaded once" {
  gap = apply(:subtract, input("a"), input("b"))
  formula = apply(:add, apply(:multiply, gap, gap), apply(:divide, input("a"), gap))
  expect counts(formula, op => op is :on_wides(:subtract)).0 == 1
  expect counts(formula, op => op is :load(_)).0 == 2
}

test "a program that has nothing to check can't fail" {
  expect counts(apply(:maximum, input("a"), number(3)), Op.may_fail).0 == 0
  expect counts(apply(:divide, input("a"), number(3)), Op.may_fail).0 == 0
  expect counts(apply(:divide, input("a"), input("b")), Op.may_fail).0 == 1
}

test "only the division that a condition protects runs as a guarded one" {
  is_zero = compare(:equal, input("b"), number(0))
  ratios =
    apply(:add, apply(:divide, input("a"), input("b")), apply(:remainder, input("b"), input("a")))
  formula = choose(is_zero, number(0), ratios)
  expect counts(formula, op => op is :divide(_, :divide, true)).0 == 1
  expect counts(formula, op => op is :divide(_, :remainder, false)).0 == 1
}
