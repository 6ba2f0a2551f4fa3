// The loop that every kernel is made from. A lane is one cell of a block.

// An operand is a value for each lane, or one value that they all share.
pub type Lanes<T: Plain> = many([T]) | one(T)

// `f` returns a lane's value and some flags. The result is all of the lanes' flags, joined by `|`,
// so that a kernel can learn of a rare case without a branch in its loop.
pub inline fn combine<A: Plain, R: Plain>(
  left: Lanes<A>,
  right: Lanes<A>,
  edit out: [R],
  f: fn(A, A) -> (R, Int),
) -> Int {
  combine_at(left, right, edit out, (_, a, b) => f(a, b))
}

// As `combine`, with no flags.
pub inline fn zip<A: Plain, R: Plain>(
  left: Lanes<A>,
  right: Lanes<A>,
  edit out: [R],
  f: fn(A, A) -> R,
) {
  _ = combine_at(left, right, edit out, (_, a, b) => (f(a, b), 0))
}

// As `zip`, for one operand.
pub inline fn map<A: Plain, R: Plain>(operand: Lanes<A>, edit out: [R], f: fn(A) -> R) {
  _ = transform(operand, edit out, a => (f(a), 0))
}

// As `combine`, for one operand.
pub inline fn transform<A: Plain, R: Plain>(
  operand: Lanes<A>,
  edit out: [R],
  f: fn(A) -> (R, Int),
) -> Int {
  match operand {
    :many(values) => {
      a = values[..out.size]
      fill(edit out, i => f(a[i]))
    }
    :one(a) => fill(edit out, _ => f(a))
  }
}

// As `combine`, but `f` is also told the lane's index.
pub inline fn combine_at<A: Plain, R: Plain>(
  left: Lanes<A>,
  right: Lanes<A>,
  edit out: [R],
  f: fn(Size, A, A) -> (R, Int),
) -> Int {
  size = out.size
  match (left, right) {
    (:many(lefts), :many(rights)) => {
      a = lefts[..size]
      b = rights[..size]
      fill(edit out, i => f(i, a[i], b[i]))
    }
    (:many(lefts), :one(b)) => {
      a = lefts[..size]
      fill(edit out, i => f(i, a[i], b))
    }
    (:one(a), :many(rights)) => {
      b = rights[..size]
      fill(edit out, i => f(i, a, b[i]))
    }
    (:one(a), :one(b)) => fill(edit out, i => f(i, a, b))
  }
}

inline fn fill<R: Plain>(edit out: [R], f: fn(Size) -> (R, Int)) -> Int {
  var all_flags = 0
  for i in 0..out.size {
    (value, flags) = f(i)
    out[i] = value
    all_flags |= flags
  }

  all_flags
}
