// Finds a post's items: the runs of words that are one thing, such as a link or a phone number.
import ./addresses
import ./glyphs { Offset, is_range }
import ./hosts
import ./numbers
import ./reading { Piece, Reading }
import ./span { Span }
import ./words { Word, are_cut }

// Of two items that begin at the same word, the kind that's listed first wins.
pub type Kind = email | link | amount | phone | handle

pub fn Kind.is_address(self) -> Bool { self is :email | :link }

// `start..end` has all of the item's characters, even the punctuation that's outside its words.
// `host` is where a link or an email goes, if that's sure, with A to Z in lower case.
pub data Item { kind: Kind, span: Span, start: Offset, end: Offset, host: Text? }

// The item is a range of the text that has all of its own words, and nothing of any other.
spec fn is_placed(text: [u8], all_words: [Word], item: Item) -> Bool {
  is_range(text, item.start, item.end)
    and item.span.end <= all_words.size
    and every at, word in all_words {
      (if at < item.span.start {
        word.end.byte <= item.start.byte
      } else {
        item.start.byte <= word.start.byte
      })
        and (if at < item.span.end {
          word.end.byte <= item.end.byte
        } else {
          item.end.byte <= word.start.byte
        })
    }
}

// The items are in order, and no word is in two of them.
pub spec fn are_placed(text: [u8], all_words: [Word], all: [Item]) -> Bool {
  (every item in all { is_placed(text, all_words, item) }) and every j in 0..all.size {
    every i in 0..j { all[i].span.end <= all[j].span.start }
  }
}

// What came of looking for one kind of item at a word. All of the positions are those of pieces.
pub type Attempt =
  | found(start: Size, end: Size)
  // None begins before this piece either. Without that, a long row of words that's nearly an item
  // would be read again from each of them.
  | none_before(Size)

// The pieces `start..end` have this word, and no earlier one.
spec fn has_first_word(pieces: [Piece], start: Int, end: Int, word: Int) -> Bool {
  0 <= start <= word < end
    and word < pieces.size
    and every at in start..word { not pieces[at].is_word() }
}

pub spec fn begins_at(attempt: Attempt, pieces: [Piece], word: Int) -> Bool {
  if attempt is :found(start, end) { has_first_word(pieces, start, end, word) }
}

fn attempt(kind: Kind, reading: Reading, at: Size) -> Attempt {
  claim begins_at(result, reading.pieces, at)

  if kind.is_address() and numbers_a_list(reading, at) { return :none_before(at + 1) }

  match kind {
    :email => addresses.email_at(reading, at)
    :link => addresses.link_at(reading, at)
    :amount => numbers.amount_at(reading, at)
    :phone => numbers.phone_at(reading, at)
    :handle => addresses.handle_at(reading, at)
  }
}

// An address begins after a list's number. But after "@" or "_" the number could begin a handle,
// which would take the start of that address.
fn numbers_a_list(reading: Reading, at: Size) -> Bool {
  reading.pieces[at].is_list_number and reading.mark_at(at - 1) is not some('@' | '_')
}

// An item as the pieces `start..end`, of which `word` is the first word.
pub data Stretch { kind: Kind, start: Size, end: Size, word: Size }

// Takes the items from left to right.
fn stretches(reading: Reading) -> List<Stretch> {
  claim every each in result {
    has_first_word(reading.pieces, each.start, each.end, each.word)
  }

  claim every j in 0..result.size {
    every i in 0..j { result[i].end <= result[j].word }
  }

  var found = List<Stretch>(), taken = 0, ruled_out = List.filled(Kind.all.size, 0)
  for at, piece in reading.pieces {
    invariant every each in found { each.end <= taken }

    if at < taken or not piece.is_word() or is_lone_word(reading, at) { continue }

    for kind in Kind.all {
      if at < ruled_out[Int(kind)] { continue }

      match attempt(kind, reading, at) {
        :none_before(next) => ruled_out[Int(kind)] = next
        :found(start, end) => {
          found.push(Stretch { kind, start, end, word: at })
          taken = end
          break
        }
      }
    }
  }

  found
}

// Most words begin with a letter and have a space on each side, and those can't begin an item.
fn is_lone_word(reading: Reading, at: Size) -> Bool {
  reading.pieces[at].base is 'a'..='z' | 'A'..='Z'
    and reading.kind_at(at - 1) is none | some(:space)
    and reading.kind_at(at + 1) is none | some(:space)
}

pub fn find(reading: Reading) -> List<Item> {
  proved require words.are_placed(reading.text, reading.words)
  proved require are_cut(reading.text, reading.words, reading.pieces)
  claim are_placed(reading.text, reading.words, result)

  all = stretches(reading)
  var found = List<Item>()
  for at, host in take hosts.find(reading, all) {
    invariant are_placed(reading.text, reading.words, found) and found.size == at
    invariant every i in 0..at {
      all[i].end <= reading.pieces.size
        and found[i].span.end == reading.pieces[all[i].end - 1].words_so_far()
    }

    stretch = all[at]
    proof no_words_are_passed(reading.pieces, stretch.start, stretch.word)
    first = reading.pieces[stretch.start]
    last = reading.pieces[stretch.end - 1]
    found.push(Item {
      kind: stretch.kind,
      span: Span { start: first.words_before, end: last.words_so_far() },
      start: first.start,
      end: last.end,
      host,
    })
  }

  found
}

proof fn no_words_are_passed(pieces: [Piece], start: Int, word: Int) {
  require 0 <= start <= word < pieces.size
  require every at in start..word { not pieces[at].is_word() }
  require every i in 1..pieces.size { pieces[i].words_before == pieces[i - 1].words_so_far() }
  claim pieces[start].words_before == pieces[word].words_before
  decreases word

  if start < word { no_words_are_passed(pieces, start, word - 1) }
}
