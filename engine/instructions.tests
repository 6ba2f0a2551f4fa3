fn computed(op: Op, operands: [Size]) -> Value {
  from op

  Value { form: :wide, source: :computed(op), operands: Operands(operands) }
}

fn number(n: Int) -> Value {
  Value { form: :wide, source: :constant(:integer(n)), operands: Operands([]) }
}

fn names(code: Code) -> List<Text> {
  code.instructions.map(instruction => match instruction.op {
    :get(_) => "get"
    :save(_) => "save"
    :on_wides(operation) => if instruction.is_reversed {
      "reversed {operation.name}"
    } else {
      operation.name
    }
    :divide(_, _, _) => "divide"
    else => "other"
  })
}

test "a chain stays in the accumulator, whichever way it leans" {
  values: List<Value> = [
    number(1),
    computed(:on_wides(:add), [0, 0]),
    computed(:on_wides(:subtract), [0, 1]),
    computed(:on_wides(:multiply), [2, 0]),
  ]
  expect names(assemble(values)) == ["get", "add", "reversed subtract", "multiply"]
  expect assemble(values).slots.size == 1
}

test "a divisor goes through a slot" {
  values: List<Value> = [
    number(1),
    computed(:on_wides(:add), [0, 0]),
    computed(:divide(:wide, :divide, false), [0, 1]),
  ]
  expect names(assemble(values)) == ["get", "add", "save", "get", "divide"]
}

expect names(assemble([number(1)])) == ["get"]

type Picks = List<(u8, u8, u8, u8)> where it.size <= 20

// Follows which value is in the accumulator and in each slot. An instruction's value is known from
// the planned order.
test "each value is computed once, from the right operands" (picks: Picks) {
  var values: List<Value> = [number(0), number(1)]
  for (kind, a, b, c) in picks {
    operands = [a, b, c].map(pick => Size(values.size - 1 - Int(pick) % values.size))
    op: Op =
      [Op.widen, :on_wides(:subtract), :divide(:wide, :divide, false), :choose(:wide)][kind % 4]
    count = [1, 2, 2, 3][kind % 4]
    values.push(Value { ..computed(op, operands[..count]), form: Form.all[kind / 4 % 4] })
  }

  code = assemble(values)
  order = plan_for(values).steps
  var holds: List<Size?> =
    code.slots.map(slot => if slot.holds is some(:constant(:integer(n))) { Size(n) } else { none })
  var held: Size? = none, done = 0
  for instruction in code.instructions {
    Instruction { op, slot, second_slot, is_reversed } = instruction
    if op is :get(_) {
      held = holds[slot]
    } else if op is :save(form) {
      expect code.slots[slot].form == form and code.slots[slot].holds is none
      holds[slot] = held
    } else {
      wanted = values[order[done].node].operands.all()
      var given = [held, holds[slot], holds[second_slot]]
      if is_reversed { given.swap(0, 1) }
      expect not (is_reversed and op is :divide(_, _, _) | :choose(_))
      expect wanted.size.all_below(at => given[at] == wanted[at])
      (held, done) = (order[done].node, done + 1)
    }
  }

  expect done == order.size and held == values.size - 1
}
