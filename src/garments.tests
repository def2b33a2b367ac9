type Near = Int where 1 <= it <= 12
type Pairs = List<(Near, Near)>

fn spans_of(pairs: Pairs) -> List<Span> {
  pairs.map(((a, b)) => Span { first: min(a, b), last: max(a, b) })
}

fn members(spans: [Span]) -> List<Int> {
  var found = List<Int>()
  for span in spans {
    for garment in span.first..=span.last { found.push(garment) }
  }

  found
}

test "sets of spans act as plain sets do" (ours: Pairs, theirs: Pairs, limit: Near) {
  a = Garments.of(spans_of(ours))
  b = Garments.of(spans_of(theirs))
  plain_a = Set.of(members(spans_of(ours)))
  plain_b = Set.of(members(spans_of(theirs)))
  expect members(a.spans) == plain_a.keys().sorted()
  expect members(a.union(b).spans) == plain_a.union(plain_b).keys().sorted()
  expect members(a.without(b).spans) == plain_a.difference(plain_b).keys().sorted()
  expect a.count_below(limit) == plain_a.count(garment => garment < limit)

  (is_in, last) = a.look_up(limit)
  for garment in limit..=min(last, 13) { expect plain_a.has(garment) == is_in }
  expect last == Int.max_value() or plain_a.has(last + 1) != is_in
}

test "neighbors share a span" {
  expect Garments.of([Span.only(3), Span.only(1), Span.only(2)]).spans
    == [Span { first: 1, last: 3 }]
}

test "the largest numbers can be added, taken out and counted" {
  largest = Int.max_value()
  all = Garments.of([Span.only(largest), Span { first: 1, last: largest - 1 }])
  expect all.count_below(largest) == largest - 1 and all.without(all).spans == []
  expect all.without(Garments.of([Span { first: 2, last: largest - 1 }])).spans
    == [Span.only(1), Span.only(largest)]
}
