// Finds a policy's literal phrases. They all share one index, so a post is only read once however
// many there are.
import ./layout { Breaks }
import ./post { Post }
import ./span { Span }
import ./spelling

pub type Phrase { spellings: List<Text>, breaks: Breaks } where not spellings.is_empty()

// A phrase is read just as a post is, but keeps the sentence breaks in its items, since a post may
// have the same words in no item. Returns none if it has no words.
pub fn Phrase.read(text: Str) -> Phrase? {
  post = Post(text, finds_items: false)
  if post.words.is_empty() { return none }
  Phrase { spellings: post.words.map(word => word.spelling), breaks: post.layout.breaks }
}

// A phrase only runs past the end of a sentence where it has a sentence break of its own.
fn Phrase.is_at(self, post: Post, span: Span) -> Bool {
  if span.end > post.words.size { return false }
  for at, wanted in @spellings {
    if not spelling.reads_as(post.words[span.start + at].spelling, wanted) { return false }
    if at > 0 and post.begins_sentence(span.start + at) and not @breaks.has(at) { return false }
  }

  true
}

data Entry { phrase: Phrase, list: Size }

pub type PhraseBook { by_first_word: Map<List<u8>, List<Entry>> = Map(), list_count: Size = 0 }

pub fn PhraseBook.new() -> PhraseBook { PhraseBook {} }

// Adds a list of alternatives, and returns its position in what `find` returns.
pub fn PhraseBook.add(edit self, phrases: [Phrase]) -> Size {
  list = @list_count
  for phrase in phrases {
    key = spelling.lookup_key(phrase.spellings[0])
    @by_first_word.get_or_insert(key, []).push(Entry { phrase, list })
  }

  @list_count += 1
  list
}

// Returns the passages that each list finds.
pub fn PhraseBook.find(self, post: Post) -> List<List<Span>> {
  var found = List.filled(@list_count, List<Span>())
  for start, word in post.words {
    entries = @by_first_word.get(spelling.lookup_key(word.spelling)) else continue
    for entry in entries {
      span = Span { start, end: start + entry.phrase.spellings.size }
      if entry.phrase.is_at(post, span) { found[entry.list].push(span) }
    }
  }

  found
}
