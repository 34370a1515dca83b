// What each command prints, once its files have been read.
import io
import ./batch { Entry }
import ./evidence
import ./highlight
import ./policy { Policy }
import ./post { Post }
import ./report
import ./review { review }

pub fn review_all(policy: Policy, entries: [Entry], has_color: Bool, add: fn([u8]) fails io.Error) {
  var counts = Map<Text, Int>()
  for entry in entries {
    post = Post(entry.text)
    reviewed = review(policy, post)
    counts.increment(reviewed.queue)
    add("{report.printable(entry.id)}: {report.decision(policy, reviewed)}\n")
    groups = evidence.groups(policy, reviewed)
    add(highlight.draw(post, groups, has_color))
    add(report.details(policy, post, groups))
    add("\n")
  }

  if not entries.is_empty() { add(highlight.legend) }
  add(report.tally(entries.size.with_noun("post", "posts"), counts))
}
