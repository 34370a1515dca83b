// Decides which passages of a post say the same, for a threshold that asks for different ones.
import siphash
import unicode
import ./matches { are_in_order, precedes }
import ./post { Post }
import ./span { Span }

// Returns what a passage says: the spelling of each word, and then a line break, which no spelling
// has. A whole phone is one word of just its digits.
pub fn wording(post: Post, span: Span) -> Text {
  var said = "", at = span.start
  for item in post.items[post.items.partition_point(each => each.span.start < span.start)..] {
    if item.span.end > span.end { break }
    if item.kind is not :phone { continue }

    add_words(edit said, post, at, item.span.start)
    add_digits(edit said, post, item.span)
    at = item.span.end
  }

  add_words(edit said, post, at, span.end)
  said
}

fn add_words(edit said: Text, post: Post, start: Size, end: Size) {
  for word in post.words[start..end] {
    said.add(word.spelling)
    said.push('\n')
  }
}

fn add_digits(edit said: Text, post: Post, phone: Span) {
  for word in post.words[phone.start..phone.end] {
    for character in word.spelling.chars {
      if unicode.is_digit(character) { said.push_char(character) }
    }
  }

  said.push('\n')
}

// This is no secret. Wordings that share a hash are still compared, and it's not feasible to find
// enough of them to slow that down.
const hash_key: [u8; 16] = [0; 16]

// Returns the passages that don't say the same as an earlier one.
pub fn leave_out(post: Post, spans: [Span]) -> List<Span> {
  proved require are_in_order(spans)
  claim every span in result { spans.has(span) }
  claim every span in spans {
    result.has(span) == not any other in spans {
      precedes(other, span) and wording(post, other) == wording(post, span)
    }
  }

  // The wordings aren't kept, since passages that overlap can have far more words than the post.
  var by_hash = Map<u64, List<Span>>(), firsts = List<Span>()
  for at, span in spans {
    invariant every first in firsts { spans[..at].has(first) }
    invariant every _, alike in by_hash {
      every first in alike { firsts.has(first) }
    }

    invariant every done in spans[..at] {
      by_hash.get(siphash.siphash(hash_key, wording(post, done))) is some(alike)
        and any first in alike { wording(post, first) == wording(post, done) }
    }

    invariant every done in spans[..at] {
      firsts.has(done) == not any other in spans {
        precedes(other, done) and wording(post, other) == wording(post, done)
      }
    }

    said = wording(post, span)
    edit alike = by_hash.get_or_insert(siphash.siphash(hash_key, said), [])
    if alike.any(first => wording(post, first) == said) { continue }

    alike.push(span)
    firsts.push(span)
  }

  firsts
}
