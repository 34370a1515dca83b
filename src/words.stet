// Finds the words of a text, and keeps where each one was typed.
import ./glyphs { Glyph, Offset, is_range }
import ./spelling

// `start..end` is where the word is in the original text, and `spelling` is its normal form.
pub data Word { start: Offset, end: Offset, spelling: Text }

// A word, or one glyph between words. A word has the kind and the base of its first glyph.
pub data Piece { kind: glyphs.Kind, base: Char, words_before: Size }

pub data Reading { words: List<Word>, pieces: List<Piece> }

// Each word is a range of the text. They're in order, and no two share a character.
pub spec fn are_placed(text: [u8], words: [Word]) -> Bool {
  (every word in words { is_range(text, word.start, word.end) }) and every j in 0..words.size {
    every i in 0..j { words[i].end.byte <= words[j].start.byte }
  }
}

pub fn split(text: Str) -> Reading {
  claim are_placed(text, result.words)

  // A word points to the very characters that its spelling was read from.
  claim every word in result.words {
    word.spelling == spelling.normalize(text[word.start.byte..word.end.byte])
  }

  all = glyphs.split(text)
  var words = List<Word>(), pieces = List<Piece>(), at = 0
  while at < all.size {
    invariant are_placed(text, words)
    invariant every word in words { at > 0 and word.end.byte <= all[at - 1].end.byte }

    first = all[at]
    pieces.push(Piece { kind: first.kind, base: first.base, words_before: words.size })
    at += 1
    while first.kind is :letter and continues_word(all[at..]) { at += 1 }
    if first.kind is :letter | :sign {
      end = all[at - 1].end
      typed = text[first.start.byte..end.byte]
      words.push(Word { start: first.start, end, spelling: spelling.normalize(typed) })
    }
  }

  Reading { words, pieces }
}

// Returns whether the first of these glyphs belongs to the word that comes just before them.
fn continues_word(rest: [Glyph]) -> Bool {
  next = rest.first() else return false
  if next.kind is :letter { return true }
  if not is_letter_at(rest, 1) { return false }

  match next.base {
    '$' => not rest[1].base.is_digit()  // "ca$h" is one word, and "US$5" is three.
    '@' => not is_domain(rest[1..])
    // "Don't" is one word, but a rule for "PayPal" should find "PayPal's".
    mark if spelling.is_apostrophe(mark) =>
      is_letter_at(rest, 2) or spelling.normalize("{rest[1].base}") != "s"
    else => false
  }
}

fn is_letter_at(rest: [Glyph], at: Int) -> Bool { rest.get(at)?.kind == :letter }

fn is_domain(rest: [Glyph]) -> Bool {
  end = rest.find_where(glyph => glyph.kind is not :letter and glyph.base != '-') else return false
  rest[end].base == '.' and is_letter_at(rest, end + 1)
}
