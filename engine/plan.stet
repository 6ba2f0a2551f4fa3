// Chooses the order in which a formula's nodes are computed, and the buffer that each goes in.

import ./graph { Node }

// A step's buffer is never one of its operands', so a kernel can read them again after it writes.
pub data Step { node: Size, buffer: Size }
pub data Plan { steps: List<Step>, buffer_count: Size }

// `is_ready` marks the leaves that are read where they lie, and so need no step or buffer.
pub fn Plan.new(nodes: [Node], is_ready: [Bool]) -> Plan {
  require nodes.size > 0, is_ready.size == nodes.size

  var reads_left = List.filled(nodes.size, 0)
  for node in nodes {
    for operand in node.operands { reads_left[operand] += 1 }
  }

  var plan = Plan { steps: [], buffer_count: 0 }
  var buffers = List<Size?>.filled(nodes.size, none), free = List<Size>()
  for node in order(nodes, is_ready) {
    // The buffer that was freed last is the likeliest to be in the cache.
    buffer = free.pop() else plan.buffer_count
    plan.buffer_count = max(plan.buffer_count, buffer + 1)
    plan.steps.push(Step { node, buffer })
    buffers[node] = buffer
    for operand in nodes[node].operands {
      reads_left[operand] -= 1
      if reads_left[operand] == 0 and buffers[operand] is some(finished) { free.push(finished) }
    }
  }

  plan
}

// Puts each node after its operands, starting with the operand that needs the most buffers, so that
// few results are kept waiting. It keeps its own stack, since a formula can be of any depth.
fn order(nodes: [Node], is_ready: [Bool]) -> List<Size> {
  needs = buffer_needs(nodes, is_ready)
  var ordered = List<Size>(), is_done = copy is_ready
  var stack: List<Size> = [nodes.size - 1]
  while stack.last() is some(node) {
    waiting = nodes[node].operands.filter(operand => not is_done[operand])
    if waiting.max_by(operand => needs[operand]) is some(next) {
      stack.push(next)
    } else {
      if not is_done[node] { ordered.push(node) }
      is_done[node] = true
      _ = stack.pop()
    }
  }

  ordered
}

// How many buffers each node would take if nothing were shared (its Sethi-Ullman number).
fn buffer_needs(nodes: [Node], is_ready: [Bool]) -> List<Int> {
  var needs = List<Int>()
  for index, node in nodes {
    held = node.operands.map(operand => needs[operand]).filter(n => n > 0).sorted_by(n => -n)
    var need = if is_ready[index] { 0 } else { held.size + 1 }
    for earlier, operand_need in held { need = max(need, earlier + operand_need) }
    needs.push(need)
  }

  needs
}
