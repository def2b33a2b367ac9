// A set of garments, kept as ranges so that a long run of them costs no more than one.
import json { Json }
import ./panel_log { Garment }

pub data Span { first: Garment, last: Garment } where first <= last

// The spans are in order, with a gap after each.
pub type Garments { pub readonly spans: List<Span> = [] }
  claim every i in 1..@spans.size { @spans[i - 1].last < @spans[i].first - 1 }

pub Garments is Json

pub spec fn covers(spans: [Span], garment: Int) -> Bool {
  any span in spans { span.first <= garment <= span.last }
}

pub spec fn Garments.has(self, garment: Int) -> Bool { covers(@spans, garment) }

pub fn Garments.new() -> Garments { Garments {} }

// The spans may overlap, and be in any order.
pub fn Garments.of(take spans: List<Span>) -> Garments {
  claim every garment: Garment { result.has(garment) == covers(old spans, garment) }

  spans.sort_by_int(span => span.first)
  var merged = List<Span>()
  for at, span in spans {
    invariant every garment: Garment { covers(merged, garment) == covers(spans[..at], garment) }

    if edit merged.last() is some(previous) and span.first - 1 <= previous.last {
      previous = Span { first: previous.first, last: max(previous.last, span.last) }
    } else {
      merged.push(span)
    }
  }

  Garments { spans: merged }
}

pub fn Span.only(garment: Garment) -> Span { Span { first: garment, last: garment } }

pub fn Garments.union(self, other: Garments) -> Garments {
  claim every garment: Garment { result.has(garment) == (@has(garment) or other.has(garment)) }

  Garments.of((copy @spans) + other.spans)
}

pub fn Garments.without(self, other: Garments) -> Garments {
  claim every garment: Garment {
    result.has(garment) == (@has(garment) and not other.has(garment))
  }

  @complement().union(other).complement()
}

fn Garments.complement(self) -> Garments {
  claim every garment: Garment { result.has(garment) != @has(garment) }

  var gaps = List<Span>(), done = 0
  for at, span in @spans {
    invariant done == if at == 0 { 0 } else { @spans[at - 1].last }
    invariant every gap in gaps { gap.last < done }
    invariant every garment in 1..=done { covers(gaps, garment) != covers(@spans[..at], garment) }

    if done < span.first - 1 { gaps.push(Span { first: done + 1, last: span.first - 1 }) }
    done = span.last
  }

  if done < Int.max_value() { gaps.push(Span { first: done + 1, last: Int.max_value() }) }
  Garments { spans: gaps }
}

// Returns whether the garment is in the set, and the last one up to which that stays the same.
pub fn Garments.look_up(self, garment: Garment) -> (Bool, Garment) {
  claim garment <= result.1
  claim every other in garment..=result.1 { @has(other) == result.0 }

  at = @spans.partition_point(span => span.last < garment)
  span = @spans.get(at) else return (false, Int.max_value())
  if span.first <= garment { (true, span.last) } else { (false, span.first - 1) }
}

pub fn Garments.count_below(self, limit: Garment) -> Int {
  claim result == range_list(1, limit).count(garment => @has(garment))

  var count = 0
  spec var next = 1
  for at, span in @spans {
    invariant next == if at == 0 { 1 } else { min(@spans[at - 1].last + 1, limit) }
    invariant count == members_below(self, next)

    // The gap before the span adds nothing, and the span adds its length.
    spec start = min(span.first, limit)
    spec end = min(span.last + 1, limit)
    proof count_alike(self, next, start, false)
    proof count_alike(self, start, end, true)
    spec next = end
    if span.first < limit { count += min(span.last, limit - 1) - span.first + 1 }
  }

  proof count_alike(self, next, limit, false)
  count
}

spec fn members_below(garments: Garments, limit: Int) -> Int {
  range_list(1, limit).count(garment => garments.has(garment))
}

// Garments that are all in the set, or all out of it, add their number or nothing.
proof fn count_alike(garments: Garments, start: Int, end: Int, are_in: Bool) {
  require 1 <= start <= end
  require every garment in start..end { garments.has(garment) == are_in }
  claim members_below(garments, end)
    == members_below(garments, start) + if are_in { end - start } else { 0 }
  decreases end - start

  if start < end { count_alike(garments, start, end - 1, are_in) }
}
