// Picks out what a reviewer should see of a review, and says what part each match played.
import ./matches { Cause }
import ./policy { Policy }
import ./review { Finding, Review }
import ./span { Span }

pub type Role =
  | evidence  // It counted toward the rule that chose the queue.
  | found     // It counted, but that rule doesn't name it, or no rule was met.
  | overlap   // It's alive, but shares a word with one that counted.
  | canceled

pub data Exhibit { span: Span, role: Role, cause: Cause? }

// The matches of one named passage, in reading order.
pub data Group { name: Text, count: Size, exhibits: List<Exhibit> }

// Returns a group for each passage that a queue's rule names, unless it has no matches.
pub fn groups(policy: Policy, review: Review) -> List<Group> {
  named = Set.of(policy.rules.flat_map(rule => rule.thresholds.map(each => each.passage)))
  groups_where(
    policy,
    review,
    passage => named.has(passage) and not review.findings[passage].matches.all.is_empty(),
  )
}

// Returns a group for every passage that the policy has, for seeing how a match was built.
pub fn all_groups(policy: Policy, review: Review) -> List<Group> {
  groups_where(policy, review, _ => true)
}

fn groups_where(policy: Policy, review: Review, is_shown: fn(Size) -> Bool) -> List<Group> {
  var shown = List<Group>()
  for passage, finding in review.findings {
    if not is_shown(passage) { continue }

    is_decisive = review.rule is some(chosen)
      and policy.rules[chosen].thresholds.any(each => each.passage == passage)
    shown.push(group(finding, is_decisive))
  }

  shown
}

fn group(finding: Finding, is_decisive: Bool) -> Group {
  claim result.exhibits.size == finding.matches.all.size
  claim every i in 0..result.exhibits.size {
    result.exhibits[i].span == finding.matches.all[i].span
      and result.exhibits[i].cause == finding.matches.all[i].cause
      and (result.exhibits[i].role is :canceled) == (finding.matches.all[i].cause is not none)
  }

  counted = Set.of(finding.counted)
  exhibits = finding.matches.all.map(each => Exhibit {
    span: each.span,
    role: role(each.cause is not none, counted.has(each.span), is_decisive),
    cause: each.cause,
  })

  Group { name: finding.name, count: finding.counted.size, exhibits }
}

table role(is_canceled: Bool, is_counted: Bool, is_decisive: Bool) -> Role {
  true  | _     | _     => :canceled
  false | false | _     => :overlap
  false | true  | true  => :evidence
  false | true  | false => :found
}
