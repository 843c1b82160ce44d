// Each piece of a file has some bytes that are kept, some that are replaced, and their replacement.
test "a batch does what its repairs would do one by one, and its inverse takes it back" (
  pieces: List<(List<u8>, List<u8>, List<u8>)>,
  tail: List<u8>,
) {
  var bytes = List<u8>(), batch = Batch(), repairs = List<Repair>()
  for (kept, replaced, text) in pieces {
    start = bytes.size + kept.size
    bytes.extend(kept + replaced)
    repairs.push(Repair { start, end: bytes.size, text })
    batch.add(repairs[repairs.size - 1])
  }

  bytes.extend(tail)
  var expected = copy bytes
  for repair in repairs.reversed() { expected = repair.apply(expected) }

  expect batch.apply(bytes) == expected
  expect batch.inverse(bytes).apply(expected) == bytes
}
