// Finds the decisions that a revised policy changes.
import ./batch { Entry }
import ./policy { Policy }
import ./post { Post }
import ./review { review }

// Returns the posts that the two policies send to different queues, in the batch's order. A post
// that stays in its queue isn't a change, even if it has other evidence now.
pub fn between(before: Policy, after: Policy, entries: [Entry]) -> List<Entry> {
  claim every entry in entries {
    result.has(entry)
      == (review(before, Post(entry.text)).queue != review(after, Post(entry.text)).queue)
  }

  claim every entry in result { entries.has(entry) }

  var changed = List<Entry>()
  for at, entry in entries {
    invariant every each in changed { entries[..at].has(each) }

    if is_changed(before, after, entry) { changed.push(entry) }
  }

  changed
}

fn is_changed(before: Policy, after: Policy, entry: Entry) -> Bool {
  post = Post(entry.text)
  review(before, post).queue != review(after, post).queue
}
