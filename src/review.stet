// Applies a policy to a post, and chooses its queue.
import ./counting { are_separate }
import ./matches { Matches, is_alive, precedes }
import ./policy { Policy, Rule, Threshold }
import ./post { Post }
import ./repeats { wording }
import ./span { Span }

// `firsts` are the live matches that aren't repeats, and `counted` are those of them that count
// toward a `different` threshold.
pub data Different { firsts: List<Span>, counted: List<Span> }

// What one named passage found in a post, and which of those matches count toward a threshold.
pub type Finding {
  pub readonly name: Text,
  pub readonly matches: Matches,
  pub readonly counted: List<Span>,
  pub readonly different: Different?,  // It's only worked out if some rule asks for it.
}
  // A canceled match never counts, and no word is counted twice.
  claim every span in @counted { is_alive(@matches.all, span) }
  claim are_separate(@counted)
  claim if @different is some(different) {
    are_separate(different.counted)
      and every span in different.counted { is_alive(@matches.all, span) }
  }

pub fn Finding.new(name: Str, take matches: Matches, post: Post, wants_different: Bool) -> Finding {
  claim result.name == name and result.matches == old matches
  claim result.counted == counting.separate((old matches).alive())
  claim (result.different is not none) == wants_different
  claim if result.different is some(different) {
    different.counted == counting.separate(different.firsts)
  }

  // A canceled match makes no other one a repeat, or its exception would reach that one too.
  claim if result.different is some(different) {
    every span: Span {
      different.firsts.has(span)
        == (is_alive(result.matches.all, span) and not any each in result.matches.all {
          each.cause is none
            and precedes(each.span, span)
            and wording(post, each.span) == wording(post, span)
        })
    }
  }

  alive = matches.alive()
  var different: Different? = none
  if wants_different {
    firsts = repeats.leave_out(post, alive)
    different = Different { firsts, counted: counting.separate(firsts) }
  }

  Finding { name, matches, counted: counting.separate(alive), different }
}

pub fn Finding.asked_different(self) -> read Different {
  @different else panic("a rule asks for it, so it was worked out")
}

fn Finding.count_for(self, threshold: Threshold) -> Size {
  if threshold.is_different { @asked_different().counted.size } else { @counted.size }
}

pub data Review {
  findings: List<Finding>,  // There's one for each of the policy's passages, in the same order.
  rule: Size?,  // The position of the rule that chose the queue, unless it's the fallback.
  queue: Text,
}

spec fn is_met(rule: Rule, findings: [Finding]) -> Bool {
  every threshold in rule.thresholds {
    threshold.passage < findings.size
      and if threshold.is_different {
        findings[threshold.passage].different is some(different)
          and different.counted.size >= threshold.at_least
      } else {
        findings[threshold.passage].counted.size >= threshold.at_least
      }
  }
}

spec fn asks_for_different(policy: Policy, passage: Int) -> Bool {
  any rule in policy.rules {
    any threshold in rule.thresholds { threshold.passage == passage and threshold.is_different }
  }
}

// Returns the positions of the passages that some rule counts with `different`.
fn counted_as_different(policy: Policy) -> Set<Size> {
  claim every passage: Size { result.has(passage) == asks_for_different(policy, passage) }

  var passages = Set<Size>()
  for rule in policy.rules {
    for threshold in rule.thresholds {
      if threshold.is_different { passages.add(threshold.passage) }
    }
  }

  passages
}

pub fn review(policy: Policy, post: Post) -> Review {
  // The findings are what the policy's passages found in this post, under their own names.
  claim result.findings.size == policy.passages.size
  claim every at, named in policy.passages {
    result.findings[at] == Finding(
      named.name,
      policy.search.run(post).of(named.step),
      post,
      asks_for_different(policy, at),
    )
  }

  // A post goes to the first queue whose thresholds it meets, or else to the fallback.
  claim if result.rule is some(chosen) {
    chosen < policy.rules.size
      and result.queue == policy.rules[chosen].queue
      and is_met(policy.rules[chosen], result.findings)
      and every earlier in 0..chosen { not is_met(policy.rules[earlier], result.findings) }
  } else {
    result.queue == policy.fallback
      and every rule in policy.rules { not is_met(rule, result.findings) }
  }

  // No rule queues a post without live evidence to show for each of its thresholds.
  claim if result.rule is some(chosen) {
    every threshold in policy.rules[chosen].thresholds {
      any each in result.findings[threshold.passage].matches.all { each.cause is none }
    }
  }

  // Saying one thing again never helps to meet a `different` threshold.
  claim every finding in result.findings {
    if finding.different is some(different) {
      every j in 0..different.counted.size {
        every i in 0..j {
          wording(post, different.counted[i]) != wording(post, different.counted[j])
        }
      }
    }
  }

  results = policy.search.run(post)
  asked = counted_as_different(policy)
  findings = List.filled_by(policy.passages.size, at => {
    named = policy.passages[at]
    Finding(named.name, results.of(named.step), post, asked.has(at))
  })

  rule = policy.rules.find_where(rule => meets(findings, rule))
  queue = if rule is some(chosen) { policy.rules[chosen].queue } else { policy.fallback }
  Review { findings, rule, queue }
}

fn meets(findings: [Finding], rule: Rule) -> Bool {
  claim result == is_met(rule, findings)
  claim if result {
    every threshold in rule.thresholds {
      any each in findings[threshold.passage].matches.all { each.cause is none }
    }
  }

  rule.thresholds.all(
    threshold => findings[threshold.passage].count_for(threshold) >= threshold.at_least
  )
}
