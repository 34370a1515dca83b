// The value of an expression in a policy: the passages that it found in one post. An exception
// marks a passage as canceled and doesn't remove it, so that a reviewer can still see it.
import ./post { Breaks }
import ./relation { Finder, Reach, Relation, leads_to, relates }
import ./span { Span }

// `exception` identifies an "unless" in the policy. It canceled `target` because of the passage
// `by`. A match that depends on a canceled one has the same cause, so `target` may not be its own.
pub data Cause { exception: Size, target: Span, by: Span }

// A match with no cause is alive.
pub data Match { span: Span, cause: Cause? = none }

pub type Matches { pub readonly all: List<Match> }
  // The passages are in reading order, and none is there twice.
  claim every j in 0..@all.size {
    every i in 0..j { precedes(@all[i].span, @all[j].span) }
  }

spec fn precedes(a: Span, b: Span) -> Bool {
  a.start < b.start or (a.start == b.start and a.end < b.end)
}

pub spec fn is_alive(found: [Match], span: Span) -> Bool {
  any each in found { each.span == span and each.cause is none }
}

pub spec fn is_listed(found: [Match], span: Span) -> Bool {
  any each in found { each.span == span }
}

// Keeps one match for each passage. A passage is alive if any route to it is.
pub fn Matches.new(found: [Match]) -> Matches {
  claim every each in result.all { found.has(each) }
  claim every each in found { is_listed(result.all, each.span) }
  claim every each in found {
    if each.cause is none { is_alive(result.all, each.span) }
  }

  sorted = found.sorted_by(each => (each.span.start, each.span.end, each.cause is not none))
  var all = List<Match>()
  for at, each in sorted {
    invariant every kept in all { sorted[..at].has(kept) }
    invariant every done in sorted[..at] {
      any kept in all {
        kept.span == done.span and (kept.cause is none or done.cause is not none)
      }
    }

    if all.last()?.span != each.span { all.push(each) }
  }

  Matches { all }
}

pub fn Matches.of(spans: [Span]) -> Matches {
  claim every span: Span { is_alive(result.all, span) == spans.has(span) }
  claim every each in result.all { each.cause is none }

  Matches(spans.map(span => Match { span }))
}

pub fn Matches.alive(self) -> List<Span> {
  claim every span in result { is_alive(@all, span) }
  claim every each in @all {
    if each.cause is none { result.has(each.span) }
  }

  @all.filter(each => each.cause is none).map(each => each.span)
}

pub fn Matches.union(self, other: Matches) -> Matches {
  claim every span: Span {
    is_alive(result.all, span) == (is_alive(@all, span) or is_alive(other.all, span))
  }

  claim every span: Span {
    is_listed(result.all, span) == (is_listed(@all, span) or is_listed(other.all, span))
  }

  // Each match is from one of the two, with the cause that it had there.
  claim every each in result.all { @all.has(each) or other.all.has(each) }

  Matches(@all + other.all)
}

// The subject stands in the relation to a passage that's alive.
pub spec fn has_partner(
  subject: Span,
  relation: Relation,
  others: [Match],
  breaks: [Size],
) -> Bool {
  any other in others {
    other.cause is none and relates(subject, relation, other.span, breaks)
  }
}

// Cancels each match that stands in the relation to a live one of `context`.
pub fn Matches.unless(
  self,
  relation: Relation,
  context: Matches,
  breaks: Breaks,
  exception: Size,
) -> Matches {
  // No match is lost, added or moved.
  claim result.all.size == @all.size
  claim every i in 0..@all.size { result.all[i].span == @all[i].span }

  // A match that the exception doesn't cover is left as it was, and a canceled one stays canceled.
  claim every i in 0..@all.size {
    if @all[i].cause is not none or not has_partner(@all[i].span, relation, context.all, breaks) {
      result.all[i] == @all[i]
    } else {
      result.all[i].cause is some(cause)
        and cause.exception == exception
        and cause.target == @all[i].span
        and is_alive(context.all, cause.by)
        and relates(cause.target, relation, cause.by, breaks)
    }
  }

  finder = Finder(relation, context.alive())
  all = @all.map(each => {
    if each.cause is none and finder.find(each.span, breaks) is some(by) {
      Match { span: each.span, cause: Cause { exception, target: each.span, by } }
    } else {
      each
    }
  })

  Matches { all }
}

// Keeps the matches that stand in the relation to one of `context`. A match that only has canceled
// partners is canceled with them.
pub fn Matches.keeping(self, relation: Relation, context: Matches, breaks: Breaks) -> Matches {
  claim every span: Span {
    is_alive(result.all, span)
      == (is_alive(@all, span) and has_partner(span, relation, context.all, breaks))
  }

  claim every span: Span {
    is_listed(result.all, span)
      == (is_listed(@all, span)
        and any other in context.all { relates(span, relation, other.span, breaks) })
  }

  // A match keeps its own cause, or has that of one of its partners when none of them is alive.
  claim every each in result.all {
    @all.has(each)
      or (not has_partner(each.span, relation, context.all, breaks) and any other in context.all {
        other.cause == each.cause and relates(each.span, relation, other.span, breaks)
      })
  }

  partners = context.partners_of(@all, relation, breaks)
  var kept = List<Match>()
  for at, each in @all {
    invariant every one in kept {
      any i in 0..at {
        partners[i] is some(partner) and one == @all[i].relying_on(partner)
      }
    }

    invariant every i in 0..at {
      if partners[i] is some(partner) { kept.has(@all[i].relying_on(partner)) }
    }

    if partners[at] is some(partner) { kept.push(each.relying_on(partner)) }
  }

  Matches(kept)
}

fn Match.relying_on(self, partner: Match) -> Match {
  Match { span: @span, cause: @cause else partner.cause }
}

// Finds a partner for each subject that has any, and a live one wherever there's a choice.
fn Matches.partners_of(
  self,
  subjects: [Match],
  relation: Relation,
  breaks: Breaks,
) -> List<Match?> {
  claim result.size == subjects.size
  claim every i in 0..subjects.size {
    if result[i] is some(partner) {
      @all.has(partner)
        and relates(subjects[i].span, relation, partner.span, breaks)
        and (partner.cause is none) == has_partner(subjects[i].span, relation, @all, breaks)
    } else {
      every other in @all { not relates(subjects[i].span, relation, other.span, breaks) }
    }
  }

  alive = Finder(relation, @alive())
  listed = Finder(relation, @all.map(each => each.span))
  subjects.map(subject => {
    if alive.find(subject.span, breaks) is some(span) { return Match { span } }
    prove not has_partner(subject.span, relation, @all, breaks)
    listed.find(subject.span, breaks).map(span => @match_at(span))
  })
}

fn Matches.match_at(self, span: Span) -> Match {
  proved require is_listed(@all, span)
  claim @all.has(result) and result.span == span

  @all[@all.partition_point(each => (each.span.start, each.span.end) < (span.start, span.end))]
}

// `joined` runs from the start of `first` to the end of `second`, which follows it within reach.
// If either is canceled, then so is `joined`, with the cause of one that is.
spec fn is_join(joined: Match, first: Match, second: Match, reach: Reach, breaks: [Size]) -> Bool {
  leads_to(first.span, second.span, reach, breaks)
    and joined.span.start == first.span.start
    and joined.span.end == second.span.end
    and (joined.cause is none) == (first.cause is none and second.cause is none)
    and (joined.cause == first.cause or joined.cause == second.cause)
}

// Joins each match to every one of `later` that follows it within reach. It isn't enough to join
// the nearest, since an exception may cancel that pair, and mustn't take the others with it.
pub fn Matches.then(self, later: Matches, reach: Reach, breaks: Breaks) -> Matches {
  claim every joined in result.all {
    any first in @all {
      any second in later.all { is_join(joined, first, second, reach, breaks) }
    }
  }

  claim every first in @all {
    every second in later.all {
      if leads_to(first.span, second.span, reach, breaks) {
        any joined in result.all {
          joined.span.start == first.span.start
            and joined.span.end == second.span.end
            and (if first.cause is none and second.cause is none { joined.cause is none })
        }
      }
    }
  }

  Matches(@all.flat_map(first => later.joins_from(first, reach, breaks)))
}

fn Matches.joins_from(self, first: Match, reach: Reach, breaks: Breaks) -> List<Match> {
  claim every joined in result {
    any second in @all { is_join(joined, first, second, reach, breaks) }
  }

  claim every second in @all {
    if leads_to(first.span, second.span, reach, breaks) {
      any joined in result { is_join(joined, first, second, reach, breaks) }
    }
  }

  following = @all[@all.partition_point(each => each.span.start < first.span.end)..]
  in_reach =
    following.partition_point(each => reach.bridges(breaks, first.span.end, each.span.start))
  following[..in_reach].map(second => Match {
    span: Span { start: first.span.start, end: second.span.end },
    cause: first.cause else second.cause,
  })
}
