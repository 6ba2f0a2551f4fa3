// Chooses the order in which a formula's nodes are computed, and the buffer that each goes in.

// The indexes of up to three earlier nodes. They aren't a List, since a small grid would then spend
// more time allocating than computing.
pub type Operands { indexes: [Size; 3], count: Size } where count <= 3

pub inline fn Operands.new(indexes: [Size]) -> Operands {
  // Filling them in one at a time would stall the copy that usually follows.
  match indexes {
    [] => Operands { indexes: [0, 0, 0], count: 0 }
    [a] => Operands { indexes: [a, 0, 0], count: 1 }
    [a, b] => Operands { indexes: [a, b, 0], count: 2 }
    [a, b, c] => Operands { indexes: [a, b, c], count: 3 }
    else => panic("no operation has more than three operands")
  }
}

pub inline fn Operands.all(self) -> [Size] { @indexes[..@count] }

pub inline fn Operands.reversed(self) -> Operands {
  match @all() {
    [a, b] => Operands([b, a])
    [a, b, c] => Operands([c, b, a])
    else => self
  }
}

pub inline fn Operands.map(self, f: fn(Size) -> Size) -> Operands {
  var mapped = self
  for at in 0..@count { mapped.indexes[at] = f(@indexes[at]) }
  mapped
}

// A step's buffer is never one of its operands', so a kernel can read them again after it writes.
pub data Step { node: Size, buffer: Size }
pub data Plan { steps: List<Step>, buffer_count: Size }

type Entry {
  operands: Operands,
  // How many buffers the node would take if nothing were shared (its Sethi-Ullman number).
  need: Size,
  is_done: Bool,
  reads_left: Int = 0,
  buffer: Size? = none,
}

// The last node is the result, and a node that it doesn't depend on gets no step. `operands_of`
// returns none for a leaf that's read where it lies, and so needs no step or buffer.
pub fn Plan.new(node_count: Size, operands_of: fn(Size) -> Operands?) -> Plan {
  require node_count > 0

  var entries = List<Entry>()
  entries.reserve(node_count)
  for node in 0..node_count {
    entries.push(
      if operands_of(node) is some(operands) {
        Entry { operands, need: buffer_need(operands, entries), is_done: false }
      } else {
        Entry { operands: Operands([]), need: 0, is_done: true }
      }
    )
  }

  var plan = Plan { steps: order(edit entries), buffer_count: 0 }, free = List<Size>()
  for edit step in plan.steps {
    // The buffer that was freed last is the likeliest to be in the cache.
    step.buffer = free.pop() else plan.buffer_count
    plan.buffer_count = max(plan.buffer_count, step.buffer + 1)
    entries[step.node].buffer = step.buffer
    operands = entries[step.node].operands
    for operand in operands.all() {
      edit entry = entries[operand]
      entry.reads_left -= 1
      if entry.reads_left == 0 and entry.buffer is some(finished) { free.push(finished) }
    }
  }

  plan
}

// Puts each node after its operands, starting with the operand that needs the most buffers, so that
// few results are kept waiting. It keeps its own stack, since a formula can be of any depth. It
// also counts each node's reads, and leaves the steps' buffers to be chosen.
fn order(edit entries: [Entry]) -> List<Step> {
  var steps = List<Step>(), stack = List<Size>()
  steps.reserve(entries.size)
  if not entries[entries.size - 1].is_done { stack.push(entries.size - 1) }
  while stack.last() is some(node) {
    operands = entries[node].operands
    var next: Size? = none, most = 0
    for operand in operands.all() {
      if not entries[operand].is_done and entries[operand].need > most {
        (next, most) = (operand, entries[operand].need)
      }
    }

    if next is some(waiting) {
      stack.push(waiting)
    } else {
      steps.push(Step { node, buffer: 0 })
      entries[node].is_done = true
      for operand in operands.all() { entries[operand].reads_left += 1 }
      _ = stack.pop()
    }
  }

  steps
}

// An operand is computed while the results of those that need more are held. Then all of them are
// held, beside the node's own result.
fn buffer_need(operands: Operands, entries: [Entry]) -> Size {
  var need = 0, held = 0
  for operand in operands.all() {
    own = entries[operand].need
    if own == 0 { continue }
    held += 1
    need = max(need, own + operands.all().count(other => entries[other].need >= own) - 1)
  }

  max(need, held + 1)
}
