// What each command prints, once its files have been read.
import io
import ./batch { Entry }
import ./changes
import ./evidence
import ./highlight
import ./policy { Policy }
import ./post { Post }
import ./report
import ./review { Review, review }

pub fn review_all(policy: Policy, entries: [Entry], has_color: Bool, add: fn([u8]) fails io.Error) {
  var counts = Map<Text, Int>()
  for entry in entries {
    post = Post(entry.text)
    reviewed = review(policy, post)
    counts.increment(reviewed.queue)
    add(show(report.printable(entry.id), policy, post, reviewed, has_color))
    add("\n")
  }

  if not entries.is_empty() { add(highlight.legend) }
  add(report.tally(entries.size.with_noun("post", "posts"), counts))
}

pub fn compare(
  before: Policy,
  after: Policy,
  entries: [Entry],
  has_color: Bool,
  add: fn([u8]) fails io.Error,
) {
  changed = changes.between(before, after, entries)
  var counts = Map<Text, Int>()
  for entry in changed {
    post = Post(entry.text)
    was = review(before, post)
    now = review(after, post)
    move = "{was.queue} -> {now.queue}"
    counts.increment(move)
    add("{report.printable(entry.id)}: {move}\n")
    add(show("before", before, post, was, has_color))
    add(show("after", after, post, now, has_color))
    add("\n")
  }

  if not changed.is_empty() { add(highlight.legend) }
  add(
    report.tally(
      "{changed.size.with_commas()} of {entries.size.with_noun("decision", "decisions")} changed",
      counts,
    )
  )
}

pub fn explain(policy: Policy, text: Str, has_color: Bool) -> Text {
  post = Post(text)
  reviewed = review(policy, post)
  "{report.decision(policy, reviewed)}\n"
    + highlight.draw(post, evidence.groups(policy, reviewed), has_color)
    + report.details(policy, post, evidence.all_groups(policy, reviewed))
}

fn show(label: Str, policy: Policy, post: Post, reviewed: Review, has_color: Bool) -> Text {
  groups = evidence.groups(policy, reviewed)
  "{label}: {report.decision(policy, reviewed)}\n"
    + highlight.draw(post, groups, has_color)
    + report.details(policy, post, groups)
}
