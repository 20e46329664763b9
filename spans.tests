// How a text is cut into highlighted and plain pieces.

import unicode

fn bracketed(text: Str, highlighted: [Size]) -> Text {
  spans(text, highlighted)
    .map(span => if span.is_highlighted { "[{span.text}]" } else { "{span.text}" })
    .join("")
}

test "neighboring positions share a span" {
  expect bracketed("Open File", [0, 1, 5]) == "[Op]en [F]ile"
  expect bracketed("🍮 brûlée", [4, 7]) == "🍮 br[û]lé[e]"
  expect bracketed("Tea", []) == "Tea"
  expect spans("", []).is_empty()
}

test "a span keeps an accent with its letter" {
  expect bracketed("cre\u{300}me", [2, 5]) == "cr[e\u{300}]m[e]"
  expect bracketed("cre\u{300}me", [3]) == "cr[e\u{300}]me"
}

test "just the graphemes that hold a position are highlighted" {
  // Each is one grapheme, whatever its neighbors.
  graphemes: List<Text> = ["a", "e\u{301}", "🇳🇿", "b", "👩\u{200d}🍳", "\r\n"]
  is_picked = List.filled_by(graphemes.size, _ => each(false, true))
  pick_last = each(false, true)

  var highlighted = List<Size>(), expected = "", start = 0
  for at, grapheme in graphemes {
    size = grapheme.char_count()
    if is_picked[at] {
      highlighted.push(if pick_last { start + size - 1 } else { start })
    }

    expected += if is_picked[at] { "[{grapheme}]" } else { grapheme }
    start += size
  }

  expect bracketed(graphemes.join(""), highlighted) == expected.replace("][", "")
}

test "spans make up the text, and cover each position" (text: Text, picks: List<u8>) {
  highlighted = picks.map(pick => Size(pick)).filter(position => position < text.char_count())
  parts = spans(text, highlighted)
  expect parts.map(span => span.text).join("") == text
  expect parts.all(span => not span.text.is_empty())
  for at in 1..parts.size {
    expect parts[at].is_highlighted != parts[at - 1].is_highlighted
  }

  styles = parts.flat_map(span => List.filled(span.text.char_count(), span.is_highlighted))
  expect highlighted.all(position => styles[position])
}

// These join into long graphemes far more often than random characters do.
const joining: [Char; 9] = ['a', '\u{301}', '\u{200d}', '👩', '🇳', '\r', '\n', 'क', '\u{94d}']

test "a grapheme is highlighted if any of its characters is" (picks: List<(u8, Bool)>) {
  var text = "", highlighted = List<Size>()
  for position, (pick, is_picked) in picks {
    text.push_char(joining[Int(pick) % joining.size])
    if is_picked { highlighted.push(position) }
  }

  var expected = List<(Text, Bool)>(), start = 0
  for grapheme in unicode.graphemes(text) {
    end = start + grapheme.char_count()
    expected.push((grapheme, highlighted.any(at => start <= at < end)))
    start = end
  }

  // The positions may come in any order, and more than once.
  var drawn = List<(Text, Bool)>()
  for span in spans(text, highlighted.reversed() + highlighted) {
    for grapheme in unicode.graphemes(span.text) { drawn.push((grapheme, span.is_highlighted)) }
  }

  expect drawn == expected
}
