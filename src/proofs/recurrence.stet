// Why Berlekamp and Massey's algorithm ends with a recurrence that fits all of its terms.
part of reed_solomon

// What a recurrence's first `count` weights make of the terms before term n.
spec fn prediction(recurrence: [Int], terms: [Int], n: Int, count: Int) -> Int {
  if count <= 0 { return 0 }
  prediction(recurrence, terms, n, count - 1) + item(recurrence, count - 1) * item(terms, n - count)
}

spec fn miss_at(recurrence: [Int], terms: [Int], n: Int) -> Int {
  item(terms, n) - prediction(recurrence, terms, n, recurrence.size)
}

// Whether a recurrence gives each term before `end` that has enough others before it.
spec fn fits(recurrence: [Int], terms: [Int], end: Int) -> Bool {
  every n in recurrence.size..end { congruent(miss_at(recurrence, terms, n), 0) }
}

// Whether a recurrence gets this many terms right, and then misses one. The algorithm only grows
// its recurrence when that has happened.
spec fn is_misled(recurrence: [Int], terms: [Int], hits: Int) -> Bool {
  end = recurrence.size + hits
  end < terms.size
    and fits(recurrence, terms, end)
    and not congruent(miss_at(recurrence, terms, end), 0)
}

spec fn mended_weight(recurrence: [Int], earlier: [Int], scale: Int, gap: Int, j: Int) -> Int {
  item(recurrence, j) + if j == gap - 1 { scale } else { -scale * item(earlier, j - gap) }
}

spec fn is_mended(mended: [Int], recurrence: [Int], earlier: [Int], scale: Int, gap: Int) -> Bool {
  every j in 0..mended.size {
    congruent(mended[j], mended_weight(recurrence, earlier, scale, gap, j))
  }
}

proof fn later_terms_are_ignored(recurrence: [Int], a: [Int], b: [Int], n: Int, count: Int) {
  require n <= a.size, n <= b.size, every i in 0..n { a[i] == b[i] }

  claim prediction(recurrence, a, n, count) == prediction(recurrence, b, n, count)

  if count > 0 { later_terms_are_ignored(recurrence, a, b, n, count - 1) }
}

proof fn padding_is_ignored(recurrence: [Int], terms: [Int], n: Int, count: Int) {
  require count >= recurrence.size

  claim prediction(recurrence, terms, n, count) == prediction(recurrence, terms, n, recurrence.size)

  if count > recurrence.size { padding_is_ignored(recurrence, terms, n, count - 1) }
}

proof fn mended_prediction(
  mended: [Int],
  recurrence: [Int],
  earlier: [Int],
  scale: Int,
  gap: Int,
  terms: [Int],
  n: Int,
  count: Int,
) {
  require is_mended(mended, recurrence, earlier, scale, gap), gap >= 1, count <= mended.size

  claim congruent(
    prediction(mended, terms, n, count) - prediction(recurrence, terms, n, count),
    if count < gap {
      0
    } else {
      scale * (item(terms, n - gap) - prediction(earlier, terms, n - gap, count - gap))
    },
  )

  if count > 0 {
    mended_prediction(mended, recurrence, earlier, scale, gap, terms, n, count - 1)
    weight = mended_weight(recurrence, earlier, scale, gap, count - 1)
    field.congruent_multiples(mended[count - 1], weight, item(terms, n - count))
  }
}

// Mending spoils none of the terms that were right, since the earlier recurrence had no miss to
// add to them, and it puts the latest one right.
proof fn misses_cancel(
  mended: [Int],
  recurrence: [Int],
  earlier: [Int],
  scale: Int,
  terms: [Int],
  earlier_at: Int,
  at: Int,
) {
  require earlier_at < at, is_mended(mended, recurrence, earlier, scale, at - earlier_at)
  require mended.size >= recurrence.size, mended.size >= at - earlier_at + earlier.size
  require fits(recurrence, terms, at), fits(earlier, terms, earlier_at)
  require congruent(miss_at(recurrence, terms, at), scale * miss_at(earlier, terms, earlier_at))

  claim fits(mended, terms, at + 1)

  gap = at - earlier_at
  prove every n in mended.size..at + 1 { congruent(miss_at(mended, terms, n), 0) } by {
    mended_prediction(mended, recurrence, earlier, scale, gap, terms, n, mended.size)
    padding_is_ignored(recurrence, terms, n, mended.size)
  }
}
