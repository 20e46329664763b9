// Cuts a text into highlighted and plain pieces, for drawing a match.

part of abbrev

// A stretch of a text that's drawn in one style.
pub data Span { text: Str, is_highlighted: Bool }

// Cuts a text into spans that are highlighted and plain by turns, given the positions of its match.
// It never cuts what a reader sees as one character, such as a letter and its combining accent, and
// highlights all of that if any part matched.
pub fn spans(text: Str, positions: [Size]) -> List<Span> {
  from text
  require positions.is_empty() or (positions.max() is some(last) and last < text.char_count())

  var is_matched = List.filled(text.char_count(), false)
  for position in positions { is_matched[position] = true }

  var output = List<Span>(), position = 0, start = 0, end = 0
  for grapheme in unicode.graphemes(text) {
    invariant text.is_boundary(end) and _rest.rest == text[end..]

    // This is why `next` is never past the text's last character.
    invariant position == text[..end].char_count()

    proof counts_add_up(text, end, end + grapheme.size)
    next = position + grapheme.char_count()
    is_highlighted = is_matched[position..next].has(true)
    if output.last()?.is_highlighted == is_highlighted { _ = output.pop() } else { start = end }
    end += grapheme.size
    output.push(Span { text: text[start..end], is_highlighted })
    position = next
  }

  output
}

proof fn counts_add_up(text: [u8], start: Int, end: Int) {
  require 0 <= start <= end <= text.size
  claim text[..start].char_count() + text[start..end].char_count() == text[..end].char_count()
  claim text[..end].char_count() <= text.char_count()
}
