// Decides which passages count toward a threshold.
import ./span { Span }

// The passages are in order, and no two share a word.
pub spec fn are_separate(spans: [Span]) -> Bool {
  every j in 0..spans.size {
    every i in 0..j { spans[i].end <= spans[j].start }
  }
}

spec fn has_last_word_of(span: Span, other: Span) -> Bool { span.start < other.end <= span.end }

// Returns as many of the passages as can be had without using a word twice.
pub fn separate(spans: [Span]) -> List<Span> {
  claim every chosen in result { spans.has(chosen) }
  claim are_separate(result)
  claim every span in spans {
    any chosen in result { has_last_word_of(span, chosen) }
  }

  // The passage that ends first leaves the most room. Of several, the longest shows the most.
  by_end = spans.sorted_by(span => (span.end, span.start))
  var counted = List<Span>()
  for at, span in by_end {
    invariant every chosen in counted { by_end[..at].has(chosen) }

    // A passage is only skipped if it runs through the last word of one that was counted.
    invariant every done in by_end[..at] {
      any chosen in counted { has_last_word_of(done, chosen) }
    }

    if counted.last() is some(previous) and span.start < previous.end { continue }
    counted.push(span)
  }

  counted
}

// No other choice of separate passages is larger. So a post is never undercounted, and canceling a
// passage never raises a plain count.
pub proof fn no_choice_is_larger(spans: [Span], choice: [Span]) {
  require are_separate(choice), every span in choice { spans.has(span) }
  claim choice.size <= separate(spans).size

  each_needs_its_own(choice, separate(spans), choice.size, separate(spans).size)
}

// Separate passages can't contain the same last word, so there are at least as many last words.
proof fn each_needs_its_own(choice: [Span], counted: [Span], choices: Int, count: Int) {
  require are_separate(choice), are_separate(counted)
  require 0 <= choices <= choice.size, 0 <= count <= counted.size
  require every i in 0..choices {
    any j in 0..count { has_last_word_of(choice[i], counted[j]) }
  }

  claim choices <= count
  decreases choices

  if choices > 0 { each_needs_its_own(choice, counted, choices - 1, count - 1) }
}
