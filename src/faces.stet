// Recognizes the tears of a face such as :'( or )-': so that they aren't taken for quotation marks.
// Each position is that of a piece in one paragraph.
import ./reading { Piece }
import ./spelling
import ./words { is_gap, is_word }

// Returns where a face's tears and nose end, if they begin here.
pub fn tears_end(text: Str, pieces: [Piece], start: Size) -> Size? {
  if not is_tear_or_nose(pieces, start) or is_tear_or_nose(pieces, start - 1) { return none }

  var end = start
  while is_tear_or_nose(pieces, end) { end += 1 }

  is_upright = is_eyes(pieces, start - 1) and is_mouth(text, pieces, start - 1, end)
  is_reversed = is_round(pieces, start - 1) and is_gap(pieces, start - 2) and is_eyes(pieces, end)
  if is_upright or is_reversed { end } else { none }
}

fn is_tear_or_nose(pieces: [Piece], at: Int) -> Bool {
  pieces.get(at)?.base is some('\'' | '‘' | '’' | '"' | '-' | '^')
}

fn is_eyes(pieces: [Piece], at: Int) -> Bool { pieces.get(at)?.base is some(':' | ';' | '=') }

fn is_round(pieces: [Piece], at: Int) -> Bool { pieces.get(at)?.base is some('(' | ')') }

// Straight after a word, a bracket that has a partner is no mouth, as in
// wrote:'(urgent) pay' and (see 'Note:').
fn is_mouth(text: Str, pieces: [Piece], eyes: Int, at: Size) -> Bool {
  piece = pieces.get(at) else return false
  is_alone = is_gap(pieces, at + 1) or not (is_word(pieces, at + 1) or is_word(pieces, at + 2))
  match piece.base {
    '(' => is_gap(pieces, eyes - 1) or is_alone or not is_closed_later(pieces, at)
    ')' => is_gap(pieces, eyes - 1) or not is_opened_earlier(pieces, at)
    '[' | ']' | '{' | '}' | '/' | '\\' | '|' | '<' => is_alone
    else => is_alone
      and piece.kind is :letter
      and spelling.lone_letter(piece.typed(text)) is some('d' | 'p' | 'o' | 'c')
  }
}

fn is_closed_later(pieces: [Piece], opening: Size) -> Bool {
  for at in opening + 1..pieces.size {
    if is_round(pieces, at) {
      return pieces[at].base == ')' and not is_gap(pieces, at - 1) and not ends_face(pieces, at)
    }
  }

  false
}

fn is_opened_earlier(pieces: [Piece], closing: Size) -> Bool {
  for at in reverse 0..closing {
    if is_round(pieces, at) {
      return pieces[at].base == '(' and not is_gap(pieces, at + 1) and not ends_face(pieces, at)
    }
  }

  false
}

fn ends_face(pieces: [Piece], bracket: Size) -> Bool {
  is_eyes(pieces, bracket - 1) or is_tear_or_nose(pieces, bracket - 1)
}
