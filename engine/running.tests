test "chunks cover the output in order, and each starts at a block" {
  count = each(
    chunk_size + 1,
    2 * chunk_size,
    8 * page_size - 1,
    8 * page_size + page_offset,
    9 * page_size,
  )
  bounds = chunk_bounds(count)
  expect bounds.first() == 0 and bounds.last() == count
  expect (bounds.size - 1).all_below(
    at => bounds[at] < bounds[at + 1] and bounds[at] % block_size == 0
  )
}
