// For tests that look at what's found in a post.
import ./items
import ./layout { Layout }
import ./post { Post }
import ./span { Span }
import ./spelling

pub fn sentences_of(text: Str) -> List<Text> {
  post = Post(text)
  post.sentences().map(span => "{post.typed(span)}")
}

pub fn quotations_of(text: Str) -> List<Text> {
  post = Post(text)
  post.quotations.map(span => "{post.typed(span)}")
}

// Returns each item's kind, and then the characters that were typed for it.
pub fn items_of(text: Str) -> List<Text> {
  Post(text).items.map(item => "{item.kind.name} {text[item.start.byte..item.end.byte]}")
}

// All that a policy can tell of a post, apart from hosts. `offsets` has those that a reviewer is
// given, for each word and then each item.
pub data Outline {
  words: List<Text>,
  layout: Layout,
  quotations: List<Span>,
  items: List<(items.Kind, Text)>,
  offsets: List<(Int, Int)>,
}

pub fn outline(text: Str) -> Outline {
  post = Post(text)
  Outline {
    words: post.words.map(word => word.spelling),
    layout: post.layout,
    quotations: post.quotations,
    items: post.items.map(item => (item.kind, spelling.normalize(post.typed(item.span)))),
    offsets: post.words.map(word => (word.start.character, word.end.character))
      + post.items.map(item => (item.start.character, item.end.character)),
  }
}

pub fn Outline.without_offsets(self) -> Outline { Outline { ..self, offsets: [] } }
