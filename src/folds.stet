// Folds each run of matching, undamaged spans into one, and counts the inventory from the folds.
import ./bridge { Bridge, Kind, MemberId }
import ./routes { Exposure }
import ./spans { Span }

// Neighboring spans that are drawn as one. A span that's drawn by itself is a Fold of 1.
pub data Fold { first: Size, count: Size } where count >= 1

pub fn Fold.last(self) -> Int { @first + @count - 1 }

pub fn fold(bridge: Bridge, exposures: [Exposure], all_spans: [Span]) -> List<Fold> {
  proved require exposures.size == bridge.members.size, spans.are_spans_of(bridge, all_spans)

  // Each span is in exactly one fold, in order.
  claim are_in_a_row(result, all_spans.size)
  claim result.sum(each => each.count) == bridge.span_names.size

  // The spans of a fold match.
  claim every each in result { is_uniform(each, all_spans) }

  // A fold never hides a finding, or anything that's above one.
  claim every each in result { hides_nothing(each, bridge, exposures) }

  // The folded counts add up to the full inventory.
  claim every kind: Kind {
    folded_total(result, all_spans, kind) == bridge.members.count(member => member.kind == kind)
  }

  is_clear = all_spans.map(span => span.members.all(id => routes.is_clear(bridge, exposures, id)))
  runs(all_spans, is_clear)
}

fn runs(all_spans: [Span], is_clear: [Bool]) -> List<Fold> {
  require is_clear.size == all_spans.size
  claim are_runs(result, all_spans, is_clear, all_spans.size)

  var found = List<Fold>(), first = 0
  while first < all_spans.size {
    invariant 0 <= first <= all_spans.size and are_runs(found, all_spans, is_clear, first)

    next = Fold { first, count: run_length(all_spans, is_clear, first) }
    proof counts_alike(next, all_spans)
    found.push(next)
    first += next.count
  }

  found
}

// How many spans fold together, starting from `first`.
fn run_length(all_spans: [Span], is_clear: [Bool], first: Size) -> Size {
  require is_clear.size == all_spans.size, first < all_spans.size
  claim 1 <= result <= all_spans.size - first
  claim every at in first..first + result {
    all_spans[at].pattern == all_spans[first].pattern and (result == 1 or is_clear[at])
  }

  if not is_clear[first] { return 1 }
  var end = first + 1
  while end < all_spans.size
      and is_clear[end]
      and all_spans[end].pattern == all_spans[first].pattern {
    end += 1
  }

  end - first
}

// How many members of a kind a fold stands for.
pub fn Fold.total(self, all_spans: [Span], kind: Kind) -> Int {
  require @first < all_spans.size
  claim result == fold_total(self, all_spans, kind)

  @count * all_spans[@first].pattern.count(role => role.kind == kind)
}

// ## The claims' terms
pub spec fn are_in_a_row(folds: [Fold], end: Int) -> Bool {
  if folds.size == 0 { return end == 0 }
  folds[0].first == 0
    and (every at in 1..folds.size { folds[at].first == folds[at - 1].first + folds[at - 1].count })
    and folds[folds.size - 1].first + folds[folds.size - 1].count == end
}

pub spec fn is_uniform(each: Fold, all_spans: [Span]) -> Bool {
  each.first + each.count <= all_spans.size and every at in each.first..each.first + each.count {
    all_spans[at].pattern == all_spans[each.first].pattern
  }
}

pub spec fn hides_nothing(each: Fold, bridge: Bridge, exposures: [Exposure]) -> Bool {
  exposures.size == bridge.members.size and every id, member in bridge.members {
    if each.count > 1 and each.first <= member.span < each.first + each.count {
      member.findings.size == 0 and exposures[id].dependence() is none
    }
  }
}

spec fn fold_total(each: Fold, all_spans: [Span], kind: Kind) -> Int {
  if each.first >= all_spans.size { return 0 }
  each.count * all_spans[each.first].pattern.count(role => role.kind == kind)
}

pub spec fn folded_total(folds: [Fold], all_spans: [Span], kind: Kind) -> Int {
  folds.sum(each => fold_total(each, all_spans, kind))
}

spec fn listed_total(some_spans: [Span], kind: Kind) -> Int {
  some_spans.sum(span => span.pattern.count(role => role.kind == kind))
}

// Whether these are sound folds of the spans before `end`.
spec fn are_runs(folds: [Fold], all_spans: [Span], is_clear: [Bool], end: Int) -> Bool {
  0 <= end <= all_spans.size == is_clear.size
    and are_in_a_row(folds, end)
    and folds.sum(each => each.count) == end
    and (every each in folds {
      is_uniform(each, all_spans)
        and (each.count == 1 or every at in each.first..each.first + each.count { is_clear[at] })
    })
    and every kind: Kind {
      folded_total(folds, all_spans, kind) == listed_total(all_spans[..end], kind)
    }
}

proof fn counts_alike(each: Fold, all_spans: [Span]) {
  require is_uniform(each, all_spans)
  decreases each.count
  claim every kind: Kind {
    listed_total(all_spans[..each.first + each.count], kind)
      == listed_total(all_spans[..each.first], kind) + fold_total(each, all_spans, kind)
  }

  if each.count > 1 {
    counts_alike(Fold { ..each, count: each.count - 1 }, all_spans)
  }
}
