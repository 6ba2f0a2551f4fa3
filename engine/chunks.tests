import ./lanes { block_size }

test "chunks cover the output in order, and each starts at a block" {
  count = each(
    1,
    chunk_size + 1,
    2 * chunk_size,
    8 * page_size - 1,
    8 * page_size + page_offset,
    9 * page_size,
    round_size - 1,
    round_size,
  )
  bounds = chunk_bounds(count)
  expect bounds.first() == 0 and bounds.last() == count
  expect (bounds.size - 1).all_below(
    at => bounds[at] < bounds[at + 1] and bounds[at] % block_size == 0
  )
}

const short_round = chunk_size + 5 * block_size

test "each cell of each round is in one chunk, which knows where it starts" {
  var out = List.filled(each(short_round, short_round + 1, 3 * short_round - 1), 0)
  in_chunks(edit out, (start, edit chunk) => {
    for at in 0..chunk.size { chunk[at] += start + at + 1 }
  }, short_round)

  expect out.size.all_below(at => out[at] == at + 1)
}

test "the earliest chunk's failure wins, whichever round it's in" {
  first = each(7, chunk_size, short_round, 2 * short_round + chunk_size)
  var out = List.filled(3 * short_round, false)
  expect in_chunks(edit out, (start, edit chunk) => {
    if start + chunk.size > first { fail Failure { cell: max(start, first), fault: 1 } }
  }, short_round) fails Failure { cell, .. } and cell == first
}
