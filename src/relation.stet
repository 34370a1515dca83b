// How one passage can stand to another, and a fast search for a passage that stands that way.
import ./layout { Layout, gap, gaps_only_grow }
import ./span { Span }

// How far apart two passages may be. `max_gap` counts the words between them, and an item as one.
pub data Reach { max_gap: Size? = none, same_sentence: Bool = false }

// The reach only matters to the last three.
pub type Placement = inside | containing | overlapping | before | after | near
pub data Relation { placement: Placement, reach: Reach = Reach {} }

// The gap from the `end` of one passage to the `start` of a later one is within reach.
pub spec fn is_in_reach(reach: Reach, layout: Layout, end: Int, start: Int) -> Bool {
  (if reach.max_gap is some(max_gap) { gap(layout.continuations, end, start) <= max_gap })
    and (if reach.same_sentence {
      every position in layout.breaks { not end <= position <= start }
    })
}

pub spec fn leads_to(first: Span, second: Span, reach: Reach, layout: Layout) -> Bool {
  first.end <= second.start and is_in_reach(reach, layout, first.end, second.start)
}

// This is what each relation means. Read it as "subject is inside other", and so on.
pub spec fn relates(subject: Span, relation: Relation, other: Span, layout: Layout) -> Bool {
  shares_a_word = max(subject.start, other.start) < min(subject.end, other.end)
  is_before = leads_to(subject, other, relation.reach, layout)
  is_after = leads_to(other, subject, relation.reach, layout)
  match relation.placement {
    :inside => other.start <= subject.start and subject.end <= other.end
    :containing => subject.start <= other.start and other.end <= subject.end
    :overlapping => shares_a_word
    :before => is_before
    :after => is_after
    :near => shares_a_word or is_before or is_after
  }
}

pub fn Reach.bridges(self, layout: Layout, end: Size, start: Size) -> Bool {
  claim result == is_in_reach(self, layout, end, start)

  if @max_gap is some(max_gap) and layout.words_between(end, start) > max_gap { return false }
  if not @same_sentence { return true }

  next = layout.breaks.partition_point(position => position < end)
  next == layout.breaks.size or layout.breaks[next] > start
}

// Every relation is a test of each of two numbers of the other passage: its cost has to be low
// enough, and its worth high enough. So the search only has to try the most valuable passage that
// it can afford.
table cost(placement: Placement, other: Span) -> Int {
  :inside or :overlapping or :near | _ => other.start
  :containing or :after            | _ => other.end
  :before                          | _ => -other.start
}

table worth(placement: Placement, other: Span) -> Int {
  :inside or :overlapping or :near or :after | _ => other.end
  :containing                                | _ => other.start
  :before                                    | _ => -other.start
}

fn Relation.can_afford(self, subject: Span, other: Span, layout: Layout) -> Bool {
  match @placement {
    :inside => other.start <= subject.start
    :containing => other.end <= subject.end
    :overlapping => other.start < subject.end
    :before => subject.end <= other.start
    :after => other.end <= subject.start
    :near => @reach.bridges(layout, subject.end, other.start)
  }
}

fn Relation.is_worth_enough(self, subject: Span, other: Span, layout: Layout) -> Bool {
  match @placement {
    :inside => subject.end <= other.end
    :containing => subject.start <= other.start
    :overlapping => subject.start < other.end
    :before => @reach.bridges(layout, subject.end, other.start)
    :after | :near => @reach.bridges(layout, other.end, subject.start)
  }
}

// Searches a list of passages in logarithmic time, so that a long post can't stall a review.
pub type Finder {
  pub readonly relation: Relation,
  pub readonly others: List<Span>,
  steps: List<Span>,  // Those of `others` that are worth more than all that cost less.
}
  claim every step in @steps { @others.has(step) }
  claim is_rising(@relation.placement, @steps)
  claim every other in @others {
    any step in @steps { is_as_good(@relation.placement, step, other) }
  }

spec fn is_as_good(placement: Placement, step: Span, other: Span) -> Bool {
  cost(placement, step) <= cost(placement, other)
    and worth(placement, step) >= worth(placement, other)
}

spec fn is_rising(placement: Placement, steps: [Span]) -> Bool {
  every j in 0..steps.size {
    every i in 0..j {
      cost(placement, steps[i]) <= cost(placement, steps[j])
        and worth(placement, steps[i]) < worth(placement, steps[j])
    }
  }
}

pub fn Finder.new(relation: Relation, others: [Span]) -> Finder {
  claim result.relation == relation and result.others == others

  placement = relation.placement
  by_cost = others.sorted_by(other => cost(placement, other))
  var steps = List<Span>()
  for at, other in by_cost {
    invariant every step in steps { by_cost[..at].has(step) }
    invariant every done in by_cost[..at] {
      any step in steps { is_as_good(placement, step, done) }
    }

    if steps.last() is some(top) and worth(placement, top) >= worth(placement, other) { continue }
    steps.push(other)
  }

  Finder { relation, others: copy others, steps }
}

// Returns a passage that the subject stands in the relation to, if there is any.
pub fn Finder.find(self, subject: Span, layout: Layout) -> Span? {
  claim if result is some(other) {
    @others.has(other) and relates(subject, @relation, other, layout)
  }

  claim if result is none {
    every other in @others { not relates(subject, @relation, other, layout) }
  }

  proof gaps_only_grow(layout.continuations)
  affordable = @steps.partition_point(step => @relation.can_afford(subject, step, layout))
  best = try @steps[..affordable].last()
  if @relation.is_worth_enough(subject, best, layout) { best } else { none }
}
