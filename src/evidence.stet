// Picks out what a reviewer should see of a review, and says what part each match played.
import ./matches { Cause }
import ./policy { Policy, Rule }
import ./review { Finding, Review }
import ./span { Span }

pub type Role =
  | evidence  // It counted toward the rule that chose the queue.
  | found     // It counted, but that rule doesn't name it, or no rule was met.
  | overlap   // It's alive, but shares a word with one that counted.
  | canceled

pub data Exhibit { span: Span, role: Role, cause: Cause? }

// The matches of one named passage, in reading order.
pub data Group { name: Text, count: Size, exhibits: List<Exhibit> }

spec fn names(rule: Rule, passage: Int) -> Bool {
  any threshold in rule.thresholds { threshold.passage == passage }
}

spec fn has_decided(policy: Policy, review: Review, passage: Int) -> Bool {
  review.rule is some(chosen)
    and chosen < policy.rules.size
    and names(policy.rules[chosen], passage)
}

// The group shows each of the finding's matches with its cause, and says truly what part it played.
spec fn shows(shown: Group, finding: Finding, is_decisive: Bool) -> Bool {
  shown.name == finding.name
    and shown.count == finding.counted.size
    and shown.exhibits.size == finding.matches.all.size
    and every i, exhibit in shown.exhibits {
      exhibit.span == finding.matches.all[i].span
        and exhibit.cause == finding.matches.all[i].cause
        and match exhibit.role {
          :canceled => exhibit.cause is not none
          :overlap => exhibit.cause is none and not finding.counted.has(exhibit.span)
          :found => exhibit.cause is none and finding.counted.has(exhibit.span) and not is_decisive
          :evidence => exhibit.cause is none and finding.counted.has(exhibit.span) and is_decisive
        }
    }
}

spec fn is_for_reviewer(policy: Policy, finding: Finding, passage: Int) -> Bool {
  finding.matches.all.size > 0 and any rule in policy.rules { names(rule, passage) }
}

// Returns a group for each passage that a queue's rule names, unless it has no matches.
pub fn groups(policy: Policy, review: Review) -> List<Group> {
  // None of those matches is hidden from the reviewer, and nothing else is shown.
  claim every passage, finding in review.findings {
    if is_for_reviewer(policy, finding, passage) {
      any each in result { shows(each, finding, has_decided(policy, review, passage)) }
    }
  }

  claim every each in result {
    any passage, finding in review.findings {
      is_for_reviewer(policy, finding, passage)
        and shows(each, finding, has_decided(policy, review, passage))
    }
  }

  named = Set.of(policy.rules.flat_map(rule => rule.thresholds.map(each => each.passage)))
  groups_where(
    policy,
    review,
    passage => named.has(passage) and not review.findings[passage].matches.all.is_empty(),
  )
}

spec fn is_explained(policy: Policy, finding: Finding, passage: Int) -> Bool {
  0 <= passage < policy.passages.size
    and (policy.passages[passage].status is :ordinary
      or (policy.passages[passage].status is :item and finding.matches.all.size > 0))
}

// Returns a group for every passage that the policy has, for seeing how a match was built. A kind
// of item is left out if the text has none, or if the policy has replaced it.
pub fn all_groups(policy: Policy, review: Review) -> List<Group> {
  claim every passage, finding in review.findings {
    if is_explained(policy, finding, passage) {
      any each in result { shows(each, finding, has_decided(policy, review, passage)) }
    }
  }

  groups_where(policy, review, passage => match policy.passages[passage].status {
    :ordinary => true
    :item => not review.findings[passage].matches.all.is_empty()
    :replaced_item => false
  })
}

fn groups_where(policy: Policy, review: Review, is_shown: fn(Size) -> Bool) -> List<Group> {
  claim every passage, finding in review.findings {
    if is_shown(passage) {
      any each in result { shows(each, finding, has_decided(policy, review, passage)) }
    }
  }

  claim every each in result {
    any passage, finding in review.findings {
      is_shown(passage) and shows(each, finding, has_decided(policy, review, passage))
    }
  }

  var shown = List<Group>()
  for passage, finding in review.findings {
    invariant every done in 0..passage {
      if is_shown(done) {
        any each in shown {
          shows(each, review.findings[done], has_decided(policy, review, done))
        }
      }
    }

    if not is_shown(passage) { continue }

    is_decisive = review.rule is some(chosen)
      and policy.rules[chosen].thresholds.any(each => each.passage == passage)
    shown.push(group(finding, is_decisive))
  }

  shown
}

fn group(finding: Finding, is_decisive: Bool) -> Group {
  claim shows(result, finding, is_decisive)

  counted = Set.of(finding.counted)
  exhibits = finding.matches.all.map(each => Exhibit {
    span: each.span,
    role: role(each.cause is not none, counted.has(each.span), is_decisive),
    cause: each.cause,
  })

  Group { name: finding.name, count: finding.counted.size, exhibits }
}

table role(is_canceled: Bool, is_counted: Bool, is_decisive: Bool) -> Role {
  true  | _     | _     => :canceled
  false | false | _     => :overlap
  false | true  | true  => :evidence
  false | true  | false => :found
}
