// The value of an expression in a policy: the passages that it found in one post. An exception
// marks a passage as canceled and doesn't remove it, so that a reviewer can still see it.
import ./layout { Layout, gaps_only_grow }
import ./post { Post, is_to }
import ./relation { Finder, Reach, Relation, is_in_reach, leads_to, relates }
import ./sites { Sites }
import ./span { Span }

// `exception` identifies an "unless" in the policy. It canceled `target` because of the passage
// `by`. A match that depends on a canceled one has the same cause, so `target` may not be its own.
pub data Cause { exception: Size, target: Span, by: Span }

// A match with no cause is alive.
pub data Match { span: Span, cause: Cause? = none }

pub type Matches { pub readonly all: List<Match> }
  // The passages are in reading order, and none is there twice.
  claim every j in 0..@all.size {
    every i in 0..j { precedes(@all[i].span, @all[j].span) }
  }

pub spec fn precedes(a: Span, b: Span) -> Bool {
  a.start < b.start or (a.start == b.start and a.end < b.end)
}

pub spec fn are_in_order(spans: [Span]) -> Bool {
  every j in 0..spans.size {
    every i in 0..j { precedes(spans[i], spans[j]) }
  }
}

pub spec fn is_alive(found: [Match], span: Span) -> Bool {
  any each in found { each.span == span and each.cause is none }
}

pub spec fn is_listed(found: [Match], span: Span) -> Bool {
  any each in found { each.span == span }
}

// Keeps one match for each passage. A passage is alive if any route to it is.
pub fn Matches.new(found: [Match]) -> Matches {
  claim every each in result.all { found.has(each) }
  claim every each in found { is_listed(result.all, each.span) }
  claim every each in found {
    if each.cause is none { is_alive(result.all, each.span) }
  }

  sorted = found.sorted_by(each => (each.span.start, each.span.end, each.cause is not none))
  var all = List<Match>()
  for at, each in sorted {
    invariant every kept in all { sorted[..at].has(kept) }
    invariant every done in sorted[..at] {
      any kept in all {
        kept.span == done.span and (kept.cause is none or done.cause is not none)
      }
    }

    if all.last()?.span != each.span { all.push(each) }
  }

  Matches { all }
}

// `found` has just these passages, and none is canceled.
pub spec fn is_all_of(found: [Match], spans: [Span]) -> Bool {
  (every span: Span { is_alive(found, span) == spans.has(span) })
    and every each in found { each.cause is none }
}

pub fn Matches.of(spans: [Span]) -> Matches {
  claim is_all_of(result.all, spans)

  Matches(spans.map(span => Match { span }))
}

pub fn Matches.alive(self) -> List<Span> {
  claim every span in result { is_alive(@all, span) }
  claim every each in @all {
    if each.cause is none { result.has(each.span) }
  }

  claim are_in_order(result)

  @all.filter(each => each.cause is none).map(each => each.span)
}

// This is what "or" means.
pub spec fn is_union(found: [Match], one: [Match], other: [Match]) -> Bool {
  (every span: Span {
    is_alive(found, span) == (is_alive(one, span) or is_alive(other, span))
  })
    and (every span: Span {
      is_listed(found, span) == (is_listed(one, span) or is_listed(other, span))
    })
    // Each match is from one of the two, with the cause that it had there.
    and every each in found { one.has(each) or other.has(each) }
}

pub fn Matches.union(self, other: Matches) -> Matches {
  claim is_union(result.all, @all, other.all)

  Matches(@all + other.all)
}

// The subject stands in the relation to a passage that's alive.
pub spec fn has_partner(
  subject: Span,
  relation: Relation,
  others: [Match],
  layout: Layout,
) -> Bool {
  any other in others {
    other.cause is none and relates(subject, relation, other.span, layout)
  }
}

// This is what "unless" means.
pub spec fn is_excepted(
  found: [Match],
  subjects: [Match],
  relation: Relation,
  context: [Match],
  layout: Layout,
  exception: Size,
) -> Bool {
  // No match is lost, added or moved.
  found.size == subjects.size
    and (every i in 0..subjects.size { found[i].span == subjects[i].span })
    // A match that the exception doesn't cover is left as it was, and a canceled one stays
    // canceled.
    and every i in 0..subjects.size {
      if subjects[i].cause is not none
          or not has_partner(subjects[i].span, relation, context, layout) {
        found[i] == subjects[i]
      } else {
        found[i].cause is some(cause)
          and cause.exception == exception
          and cause.target == subjects[i].span
          and is_alive(context, cause.by)
          and relates(cause.target, relation, cause.by, layout)
      }
    }
}

// Cancels each match that stands in the relation to a live one of `context`.
pub fn Matches.unless(
  self,
  relation: Relation,
  context: Matches,
  layout: Layout,
  exception: Size,
) -> Matches {
  claim is_excepted(result.all, @all, relation, context.all, layout, exception)

  finder = Finder(relation, context.alive())
  all = @all.map(each => {
    if each.cause is none and finder.find(each.span, layout) is some(by) {
      Match { span: each.span, cause: Cause { exception, target: each.span, by } }
    } else {
      each
    }
  })

  Matches { all }
}

// This is what a placement means when it has no "unless".
pub spec fn is_filtered(
  found: [Match],
  subjects: [Match],
  relation: Relation,
  context: [Match],
  layout: Layout,
) -> Bool {
  (every span: Span {
    is_alive(found, span)
      == (is_alive(subjects, span) and has_partner(span, relation, context, layout))
  })
    and (every span: Span {
      is_listed(found, span)
        == (is_listed(subjects, span)
          and any other in context { relates(span, relation, other.span, layout) })
    })
    // A match keeps its own cause, or has that of one of its partners when none of them is alive.
    and every each in found {
      subjects.has(each)
        or (not has_partner(each.span, relation, context, layout) and any other in context {
          other.cause == each.cause and relates(each.span, relation, other.span, layout)
        })
    }
}

// Keeps the matches that stand in the relation to one of `context`. A match that only has canceled
// partners is canceled with them.
pub fn Matches.keeping(self, relation: Relation, context: Matches, layout: Layout) -> Matches {
  claim is_filtered(result.all, @all, relation, context.all, layout)

  partners = context.partners_of(@all, relation, layout)
  var kept = List<Match>()
  for at, each in @all {
    invariant every one in kept {
      any i in 0..at {
        partners[i] is some(partner) and one == @all[i].relying_on(partner)
      }
    }

    invariant every i in 0..at {
      if partners[i] is some(partner) { kept.has(@all[i].relying_on(partner)) }
    }

    if partners[at] is some(partner) { kept.push(each.relying_on(partner)) }
  }

  Matches(kept)
}

fn Match.relying_on(self, partner: Match) -> Match {
  Match { span: @span, cause: @cause else partner.cause }
}

// Finds a partner for each subject that has any, and a live one wherever there's a choice.
fn Matches.partners_of(
  self,
  subjects: [Match],
  relation: Relation,
  layout: Layout,
) -> List<Match?> {
  claim result.size == subjects.size
  claim every i in 0..subjects.size {
    if result[i] is some(partner) {
      @all.has(partner)
        and relates(subjects[i].span, relation, partner.span, layout)
        and (partner.cause is none) == has_partner(subjects[i].span, relation, @all, layout)
    } else {
      every other in @all { not relates(subjects[i].span, relation, other.span, layout) }
    }
  }

  alive = Finder(relation, @alive())
  listed = Finder(relation, @all.map(each => each.span))
  subjects.map(subject => {
    if alive.find(subject.span, layout) is some(span) { return Match { span } }
    prove not has_partner(subject.span, relation, @all, layout)
    listed.find(subject.span, layout).map(span => @match_at(span))
  })
}

fn Matches.match_at(self, span: Span) -> Match {
  proved require is_listed(@all, span)
  claim @all.has(result) and result.span == span

  @all[@all.partition_point(each => (each.span.start, each.span.end) < (span.start, span.end))]
}

// This is what "to" means. Each match that's kept is as it was, so a canceled one stays canceled.
pub spec fn is_directed(found: [Match], subjects: [Match], post: Post, sites: Sites) -> Bool {
  every each: Match {
    found.has(each) == (subjects.has(each) and is_to(post, each.span, sites))
  }
}

pub fn Matches.going_to(self, post: Post, sites: Sites) -> Matches {
  claim is_directed(result.all, @all, post, sites)

  Matches { all: @all.filter(each => post.goes_to(each.span, sites)) }
}

// `joined` runs from the start of `first` to the end of `second`, which follows it within reach.
// If either is canceled, then so is `joined`, with the cause of one that is.
spec fn is_join(joined: Match, first: Match, second: Match, reach: Reach, layout: Layout) -> Bool {
  leads_to(first.span, second.span, reach, layout)
    and joined.span.start == first.span.start
    and joined.span.end == second.span.end
    and (joined.cause is none) == (first.cause is none and second.cause is none)
    and (joined.cause == first.cause or joined.cause == second.cause)
}

// This is what "then" means.
pub spec fn is_joined(
  found: [Match],
  earlier: [Match],
  later: [Match],
  reach: Reach,
  layout: Layout,
) -> Bool {
  (every joined in found {
    any first in earlier {
      any second in later { is_join(joined, first, second, reach, layout) }
    }
  })
    and every first in earlier {
      every second in later {
        if leads_to(first.span, second.span, reach, layout) {
          any joined in found {
            joined.span.start == first.span.start
              and joined.span.end == second.span.end
              and (if first.cause is none and second.cause is none { joined.cause is none })
          }
        }
      }
    }
}

// Joins each match to every one of `later` that follows it within reach. It isn't enough to join
// the nearest, since an exception may cancel that pair, and mustn't take the others with it.
pub fn Matches.then(self, later: Matches, reach: Reach, layout: Layout) -> Matches {
  claim is_joined(result.all, @all, later.all, reach, layout)

  var joined = List<Match>(), at = 0
  while at < @all.size {
    start = @all[at].span.start
    end = @all.partition_point(each => each.span.start <= start)
    joined.extend(Matches { all: copy @all[at..end] }.then_from(start, later, reach, layout).all)
    at = end
  }

  Matches(joined)
}

// All of these matches have the same start, so each of `later` only needs one of them to follow.
// Listing every pair would cost far more than the answer does, where joins are nested.
fn Matches.then_from(self, start: Size, later: Matches, reach: Reach, layout: Layout) -> Matches {
  proved require @all.size > 0, every each in @all { each.span.start == start }
  claim is_joined(result.all, @all, later.all, reach, layout)

  seconds = later.starting_between(@all[0].span.end, @all[@all.size - 1].span.end, reach, layout)
  firsts = @partners_of(seconds, Relation { placement: :after, reach }, layout)
  proof gaps_only_grow(layout.continuations)
  prove every first in @all {
    every second in later.all {
      if leads_to(first.span, second.span, reach, layout) { seconds.has(second) }
    }
  }

  var joined = List<Match>()
  for at, second in seconds {
    invariant every one in joined {
      any first in @all {
        any i in 0..at { is_join(one, first, seconds[i], reach, layout) }
      }
    }

    invariant every i in 0..at {
      if firsts[i] is some(first) {
        any one in joined { is_join(one, first, seconds[i], reach, layout) }
      }
    }

    if firsts[at] is some(first) {
      joined.push(Match {
        span: Span { start, end: second.span.end },
        cause: first.cause else second.cause,
      })
    }
  }

  Matches(joined)
}

// Returns the matches that start from `earliest` on, as far as the reach goes from `latest`.
fn Matches.starting_between(
  self,
  earliest: Size,
  latest: Size,
  reach: Reach,
  layout: Layout,
) -> [Match] {
  claim every each in result { @all.has(each) }
  claim every each in @all {
    if earliest <= each.span.start and is_in_reach(reach, layout, latest, each.span.start) {
      result.has(each)
    }
  }

  // Once one match is out of reach, so is every later one.
  proof gaps_only_grow(layout.continuations)
  following = @all[@all.partition_point(each => each.span.start < earliest)..]
  following[..following.partition_point(each => reach.bridges(layout, latest, each.span.start))]
}
