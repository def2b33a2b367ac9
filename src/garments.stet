// A set of garments, kept as ranges so that a long run of them costs no more than one.
import json { Json }
import ./panel_log { Garment }

pub data Span { first: Garment, last: Garment } where first <= last

// The spans are in order, with a gap after each.
pub type Garments { pub readonly spans: List<Span> = [] }
  claim every i in 1..@spans.size { @spans[i - 1].last < @spans[i].first - 1 }

pub Garments is Json

pub spec fn covers(spans: [Span], garment: Int) -> Bool {
  any span in spans { span.first <= garment <= span.last }
}

pub spec fn Garments.has(self, garment: Int) -> Bool { covers(@spans, garment) }

pub fn Garments.new() -> Garments { Garments {} }

// The spans may overlap, and be in any order.
pub fn Garments.of(take spans: List<Span>) -> Garments {
  claim every garment: Garment { result.has(garment) == covers(old spans, garment) }

  spans.sort_by_int(span => span.first)
  var merged = List<Span>()
  for span in spans {
    if edit merged.last() is some(previous) and span.first - 1 <= previous.last {
      previous = Span { first: previous.first, last: max(previous.last, span.last) }
    } else {
      merged.push(span)
    }
  }

  Garments { spans: merged }
}

pub fn Span.only(garment: Garment) -> Span { Span { first: garment, last: garment } }

pub fn Garments.union(self, other: Garments) -> Garments {
  claim every garment: Garment { result.has(garment) == (@has(garment) or other.has(garment)) }

  Garments.of((copy @spans) + other.spans)
}

pub fn Garments.without(self, other: Garments) -> Garments {
  claim every garment: Garment {
    result.has(garment) == (@has(garment) and not other.has(garment))
  }

  @complement().union(other).complement()
}

fn Garments.complement(self) -> Garments {
  claim every garment: Garment { result.has(garment) != @has(garment) }

  var gaps = List<Span>(), done = 0
  for span in @spans {
    if done < span.first - 1 { gaps.push(Span { first: done + 1, last: span.first - 1 }) }
    done = span.last
  }

  if done < Int.max_value() { gaps.push(Span { first: done + 1, last: Int.max_value() }) }
  Garments { spans: gaps }
}

// Returns whether the garment is in the set, and the last one up to which that stays the same.
pub fn Garments.look_up(self, garment: Garment) -> (Bool, Garment) {
  claim garment <= result.1
  claim every other in garment..=result.1 { @has(other) == result.0 }

  at = @spans.partition_point(span => span.last < garment)
  span = @spans.get(at) else return (false, Int.max_value())
  if span.first <= garment { (true, span.last) } else { (false, span.first - 1) }
}

pub fn Garments.count_below(self, limit: Garment) -> Int {
  claim result == range_list(1, limit).count(garment => @has(garment))

  var count = 0
  for span in @spans {
    if span.first < limit { count += min(span.last, limit - 1) - span.first + 1 }
  }

  count
}
