// What each command prints, once its files have been read.
import io
import ./batch { Entry }
import ./evidence
import ./policy { Policy }
import ./post { Post }
import ./report
import ./review { review }

pub fn review_all(policy: Policy, entries: [Entry], add: fn([u8]) fails io.Error) {
  var counts = Map<Text, Int>()
  for entry in entries {
    post = Post(entry.text)
    reviewed = review(policy, post)
    counts.increment(reviewed.queue)
    add("{report.printable(entry.id)}: {report.decision(policy, reviewed)}\n")
    add(report.details(policy, post, evidence.groups(policy, reviewed)))
    add("\n")
  }

  add(report.tally(entries.size.with_noun("post", "posts"), counts))
}
