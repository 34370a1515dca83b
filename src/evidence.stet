// Picks out what a reviewer should see of a review, and says what part each match played.
import ./matches { Cause }
import ./policy { Policy, Rule }
import ./review { Finding, Review }
import ./span { Span }

pub type Role =
  | evidence  // It counted toward the rule that chose the queue.
  | found     // It counted, but that rule doesn't name it, or no rule was met.
  | overlap   // It's alive, but shares a word with one that counted.
  | repeat    // That rule only counts different ones, and an earlier one says the same.
  | canceled

pub data Exhibit { span: Span, role: Role, cause: Cause? }

// The matches of one named passage, in reading order. It has a `different_count` if any rule asks
// for one.
pub data Group { name: Text, count: Size, different_count: Size? = none, exhibits: List<Exhibit> }

// How the rule that chose the queue counts a named passage. If it does so both ways, that's
// `plain`.
type Use = unused | plain | different

spec fn names(rule: Rule, passage: Int) -> Bool {
  any threshold in rule.thresholds { threshold.passage == passage }
}

spec fn use_of(policy: Policy, review: Review, passage: Int) -> Use {
  chosen = review.rule else return :unused
  if chosen >= policy.rules.size or not names(policy.rules[chosen], passage) { return :unused }

  is_only_different = every threshold in policy.rules[chosen].thresholds {
    if threshold.passage == passage { threshold.is_different }
  }

  if is_only_different { :different } else { :plain }
}

// A live match at this span played this part.
spec fn is_role(role: Role, span: Span, finding: Finding, use: Use) -> Bool {
  if use is :different {
    finding.different is some(different) and match role {
      :evidence => different.counted.has(span)
      :overlap => different.firsts.has(span) and not different.counted.has(span)
      :repeat => not different.firsts.has(span)
      :found | :canceled => false
    }
  } else {
    match role {
      :evidence => finding.counted.has(span) and use is :plain
      :found => finding.counted.has(span) and use is :unused
      :overlap => not finding.counted.has(span)
      :repeat | :canceled => false
    }
  }
}

// The group shows each of the finding's matches with its cause, and says truly what part it played.
spec fn shows(shown: Group, finding: Finding, use: Use) -> Bool {
  shown.name == finding.name
    and shown.count == finding.counted.size
    and shown.different_count == finding.different?.counted.size
    and shown.exhibits.size == finding.matches.all.size
    and every i, exhibit in shown.exhibits {
      exhibit.span == finding.matches.all[i].span
        and exhibit.cause == finding.matches.all[i].cause
        and if exhibit.cause is none {
          is_role(exhibit.role, exhibit.span, finding, use)
        } else {
          exhibit.role is :canceled
        }
    }
}

spec fn is_for_reviewer(policy: Policy, finding: Finding, passage: Int) -> Bool {
  finding.matches.all.size > 0 and any rule in policy.rules { names(rule, passage) }
}

// Returns a group for each passage that a queue's rule names, unless it has no matches.
pub fn groups(policy: Policy, review: Review) -> List<Group> {
  // None of those matches is hidden from the reviewer, and nothing else is shown.
  claim every passage, finding in review.findings {
    if is_for_reviewer(policy, finding, passage) {
      any each in result { shows(each, finding, use_of(policy, review, passage)) }
    }
  }

  claim every each in result {
    any passage, finding in review.findings {
      is_for_reviewer(policy, finding, passage)
        and shows(each, finding, use_of(policy, review, passage))
    }
  }

  named = Set.of(policy.rules.flat_map(rule => rule.thresholds.map(each => each.passage)))
  groups_where(
    policy,
    review,
    passage => named.has(passage) and not review.findings[passage].matches.all.is_empty(),
  )
}

spec fn is_explained(policy: Policy, finding: Finding, passage: Int) -> Bool {
  0 <= passage < policy.passages.size
    and (policy.passages[passage].status is :ordinary
      or (policy.passages[passage].status is :item and finding.matches.all.size > 0))
}

// Returns a group for every passage that the policy has, for seeing how a match was built. A kind
// of item is left out if the text has none, or if the policy has replaced it.
pub fn all_groups(policy: Policy, review: Review) -> List<Group> {
  claim every passage, finding in review.findings {
    if is_explained(policy, finding, passage) {
      any each in result { shows(each, finding, use_of(policy, review, passage)) }
    }
  }

  groups_where(policy, review, passage => match policy.passages[passage].status {
    :ordinary => true
    :item => not review.findings[passage].matches.all.is_empty()
    :replaced_item => false
  })
}

fn groups_where(policy: Policy, review: Review, is_shown: fn(Size) -> Bool) -> List<Group> {
  claim every passage, finding in review.findings {
    if is_shown(passage) {
      any each in result { shows(each, finding, use_of(policy, review, passage)) }
    }
  }

  claim every each in result {
    any passage, finding in review.findings {
      is_shown(passage) and shows(each, finding, use_of(policy, review, passage))
    }
  }

  var shown = List<Group>()
  for passage, finding in review.findings {
    invariant every done in 0..passage {
      if is_shown(done) {
        any each in shown {
          shows(each, review.findings[done], use_of(policy, review, done))
        }
      }
    }

    if is_shown(passage) {
      shown.push(group(finding, use_by_chosen_rule(policy, review, passage)))
    }
  }

  shown
}

fn use_by_chosen_rule(policy: Policy, review: Review, passage: Size) -> Use {
  claim result == use_of(policy, review, passage)

  chosen = review.rule else return :unused
  thresholds = policy.rules[chosen].thresholds
  if thresholds.any(each => each.passage == passage and not each.is_different) { return :plain }
  if thresholds.any(each => each.passage == passage) { :different } else { :unused }
}

fn group(finding: Finding, use: Use) -> Group {
  claim shows(result, finding, use)

  is_different = use is :different
  counted = Set.of(if is_different { finding.asked_different().counted } else { finding.counted })
  firsts = if is_different { Set.of(finding.asked_different().firsts) } else { Set<Span>() }
  exhibits = finding.matches.all.map(each => Exhibit {
    span: each.span,
    role: role(each.cause is not none, use, firsts.has(each.span), counted.has(each.span)),
    cause: each.cause,
  })

  Group {
    name: finding.name,
    count: finding.counted.size,
    different_count: finding.different?.counted.size,
    exhibits,
  }
}

table role(is_canceled: Bool, use: Use, is_first: Bool, is_counted: Bool) -> Role {
  true  | _          | _     | _     => :canceled
  false | :different | false | _     => :repeat
  false | _          | _     | false => :overlap
  false | :unused    | _     | true  => :found
  false | _          | _     | true  => :evidence
}
