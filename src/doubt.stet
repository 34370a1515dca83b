// Keeps track of whether a paragraph's marks may be out of step, so that the words between two
// quotations aren't taken for one. Doubt has two causes.
//
// A stray mark seemed neither to open nor to close, but may have done either. It spoils the open
// quotations of its kind, and makes the later straight marks of its kind suspect.
//
// An ending's apostrophe is likelier to be just that, but may be a mark too, as in 'Nike'T-shirt.
// It spoils nothing. Instead, a quotation that an unclear single mark closes is held. It's dropped
// if a single mark then strays or is left open, and otherwise released.
//
// Each lasts until a mark that ends a phrase shows that the marks are in step again.
import ./marks { Kind, Mark, kind_of }
import ./span { Span }

// The stray marks of one kind. `last` is the position of a piece.
data Strays { last: Size? = none, is_recent: Bool = false }

pub type Doubt {
  by_kind: [Strays; 2] = [Strays {}; 2],
  held: List<Span>? = none,  // This is none unless there's been an ending since the last release.
}

pub fn Doubt.new() -> Doubt { Doubt {} }

pub fn Doubt.add_stray(edit self, kind: Kind, at: Size) {
  @by_kind[Int(kind)] = Strays { last: at, is_recent: true }
  if kind is :single and edit @held is some(spans) { spans.clear() }
}

// Returns whether a mark of the opening one's kind has strayed since. That doesn't matter between “
// and ”, which show which way they face.
pub fn Doubt.spoils(self, opening: Mark, closing: Mark) -> Bool {
  if opening.base == '“' and closing.base == '”' { return false }
  kind_of(opening.base) is some(kind) and @by_kind[Int(kind)].last is some(at) and at > opening.at
}

pub fn Doubt.suspects(self, mark: Mark) -> Bool {
  mark.is_straight() and kind_of(mark.base) is some(kind) and @by_kind[Int(kind)].is_recent
}

// A suspect mark that ends a phrase clears the later ones of its kind.
pub fn Doubt.clear_by(edit self, mark: Mark) {
  if mark.ends_phrase and @suspects(mark) and kind_of(mark.base) is some(kind) {
    @by_kind[Int(kind)].is_recent = false
  }
}

pub fn Doubt.add_ending(edit self) {
  if @held is none { @held = [] }
}

// Holds a quotation if its closing mark may really open one, and returns whether it did.
pub fn Doubt.hold(edit self, quotation: Span, closing: Mark) -> Bool {
  if not closing.is_unclear or kind_of(closing.base) != :single { return false }

  edit spans = @held else return false
  spans.push(quotation)
  true
}

// Returns what was held, once the single marks so far have all paired. The apostrophes among them
// were then just that.
pub fn Doubt.release(edit self) -> List<Span> { @held.take() else [] }
