// What each block of cells is put through. An instruction works on the accumulator, which holds one
// value for each cell of the block. Any other operand is in a slot, which is a buffer of that size.

import ./graph { Operation, Scalar }
import ./inputs { Cells }
import ./plan { Operands, Plan }
import ./terms { Grid }

// The type that a value's lanes have: Bool, i32, Int or F64. Throughout the engine, "narrow" means
// a number that fits a 32-bit lane.
pub type Form = boolean | narrow | wide | float

pub type Op =
  // These replace the accumulator. `load` reads a full-size input, and `get` reads a slot.
  | load(Cells)
  | fill(Form, Scalar)
  | get(Form)
  | save(Form)
  // The accumulator is the only operand. A Form is the operand's.
  | unary(Form, Operation)
  | widen
  | square
  | look_up(answers: Cells)
  | divide_by(Form, Operation, divisor: Int, reciprocal: F64)
  | check_finite
  // It's an integer `max`, `min` or both with single numbers, and never an error, even if they're
  // crossed. It also stands for a clamp whose limits are known to be in order.
  | max_then_min(Form, low: Int, high: Int)
  // The other operand is in the slot. `bounded_multiply` is for Ints whose product is known to fit.
  | on_narrows(Operation)
  | on_wides(Operation)
  | on_floats(Operation)
  | bounded_multiply
  | divide(Form, Operation, is_guarded: Bool)
  | compare(Form, Operation)
  // The accumulator is the condition, and the sides are in two slots.
  | choose(Form)
  // The accumulator is the value, and the low and high limits are in two slots. It's an invalid
  // value where they're crossed.
  | checked_clamp(Form)

// Whether it can report an error. A float's is reported by a later `check_finite`.
pub fn Op.may_fail(self) -> Bool {
  self is :unary(:wide, _) | :unary(_, :to_integer) | :check_finite | :on_wides(_)
    or self is :divide(_, _, _) | :checked_clamp(_)
}

// If `is_reversed`, the slot has the left operand and the accumulator has the right one.
pub data Instruction { op: Op, slot: Size = 0, second_slot: Size = 0, is_reversed: Bool = false }

// A constant or a stretched input is always in its slot, so it takes no instruction.
pub type Source = constant(Scalar) | stretched(Grid) | computed(Op)

// Its operands are earlier values. `needs_check` marks a float that's tested as it's computed.
pub data Value { form: Form, source: Source, operands: Operands, needs_check: Bool = false }

// `holds` is the constant or stretched input that stays in it. Values are saved in the others.
pub data Slot { form: Form, holds: Source? }

// The instructions leave the result in the accumulator.
pub data Code { instructions: List<Instruction>, slots: List<Slot> }

type Assembler {
  values: List<Value>,
  code: Code = Code { instructions: [], slots: [] },
  uses: List<Use>,
  // The slots that a planned buffer has needed, by form.
  buffers: List<[Size?; 4]>,
}
  // A slot that's saved to never has a constant or an input, and serves just one planned buffer.
  claim every buffer, by_form in @buffers {
    every given in by_form {
      if given is some(slot) {
        slot < @code.slots.size
          and @code.slots[slot].holds is none
          and every earlier in 0..buffer { not @buffers[earlier].has(given) }
      }
    }
  }

type Use { reads: Int = 0, slot: Size? = none }

// The last value is the result.
pub fn assemble(take values: List<Value>) -> Code {
  plan = plan_for(values)
  uses = List.filled(values.size, Use {})
  var assembler = Assembler { values, uses, buffers: List.filled(plan.buffer_count, [none; 4]) }
  assembler.follow(plan)
  take assembler.code
}

// Of operands that need as many buffers, the first is computed last. It's then in the accumulator,
// where a condition or a dividend has to be.
fn plan_for(values: [Value]) -> Plan {
  Plan(values.size, at => if values[at].source is :computed(_) {
    values[at].operands.reversed()
  } else {
    none
  })
}

fn Assembler.follow(edit self, plan: Plan) {
  @code.instructions.reserve(2 * plan.steps.size + 1)
  @code.slots.reserve(@values.size)
  for step in plan.steps {
    for operand in @values[step.node].operands.all() { @uses[operand].reads += 1 }
  }

  if plan.steps.is_empty() { @get(@values.size - 1) }
  var held: Size? = none
  for at, step in plan.steps {
    @compute(step.node, held)
    held = step.node

    // A value that only the next step reads can stay in the accumulator.
    next = plan.steps.get(at + 1) else break
    is_passed_on = place_in_accumulator(@values[next.node], step.node) is not none
    if @uses[step.node].reads > Int(is_passed_on) { @save(step.node, step.buffer) }
  }
}

// Which of a value's operands it can take from the accumulator, when that has `held`.
fn place_in_accumulator(value: Value, held: Size) -> Size? {
  operands = value.operands.all()
  if operands.first() == held { return 0 }
  :computed(op) = value.source else panic("only a computed value has a step")
  if operands.get(1) == held and can_reverse(op) { 1 } else { none }
}

fn can_reverse(op: Op) -> Bool {
  match op {
    :on_floats(operation) => operation is not :divide | :remainder
    :on_narrows(_) | :on_wides(_) | :bounded_multiply | :compare(_, _) => true
    else => false
  }
}

fn Assembler.compute(edit self, index: Size, held: Size?) {
  value = @values[index]
  :computed(op) = value.source else panic("only a computed value has a step")
  operands = value.operands.all()
  place = if held is some(last) { place_in_accumulator(value, last) } else { none }
  if place is none and operands.first() is some(first) { @get(first) }

  var instruction = Instruction { op, is_reversed: place == 1 }
  if operands.size > 1 {
    instruction.slot = @slot_of(operands[if place == 1 { 0 } else { 1 }])
  }

  if operands.size > 2 { instruction.second_slot = @slot_of(operands[2]) }
  @code.instructions.push(instruction)
  if value.needs_check { @code.instructions.push(Instruction { op: :check_finite }) }
}

fn Assembler.get(edit self, index: Size) {
  slot = @slot_of(index)
  @code.instructions.push(Instruction { op: :get(@values[index].form), slot })
}

fn Assembler.save(edit self, index: Size, buffer: Size) {
  claim @code.instructions.last() is some(last)
    and last.op is :save(form)
    and @buffers[buffer][Int(form)] == last.slot
    and @uses[index].slot == last.slot

  // A planned buffer takes one slot for each form, however many values are saved in it.
  claim if (old @buffers)[buffer][Int(@values[index].form)] is some(slot) {
    @uses[index].slot == slot and @code.slots.size == old @code.slots.size
  }

  form = @values[index].form
  slot = @buffers[buffer][Int(form)] else @add_slot(Slot { form, holds: none })
  @buffers[buffer][Int(form)] = slot
  @uses[index].slot = slot
  @code.instructions.push(Instruction { op: :save(form), slot })
}

// A computed value has been saved by now. Any other gets its slot when it's first read.
fn Assembler.slot_of(edit self, index: Size) -> Size {
  if @uses[index].slot is some(slot) { return slot }
  slot = @add_slot(Slot { form: @values[index].form, holds: @values[index].source })
  @uses[index].slot = slot
  slot
}

fn Assembler.add_slot(edit self, slot: Slot) -> Size {
  from slot

  @code.slots.push(slot)
  @code.slots.size - 1
}
