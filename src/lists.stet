// Adds one list of indexes to another, in any order. It always moves the shorter of the two, so
// that a long series of mergers stays fast.
pub fn append_unordered(edit indexes: List<Int>, take more: List<Int>) {
  claim every i: Int {
    indexes.has(i) == ((old indexes).has(i) or (old more).has(i))
  }

  if more.size > indexes.size { swap(edit indexes, edit more) }
  indexes.append(more)
}
