// Names the rows that an audit makes, so that each reads one way and is no other row's. While a
// name is `taken` by an earlier row, it gets another pair of brackets.
import ./decimals { Places, decimal_text, has_places, spells }
import ./ratio { Ratio }

const word_bytes = ascii_set_where(c => c is 'a'..='z' | 'A'..='Z' | '0'..='9' | '_')

// Returns a name such as "max(rows, columns)".
pub fn combination_name(members: [Text], taken: Set<Text>) -> Text {
  claim not taken.has(result)

  bracketed_while(name => taken.has(name), "max({members.join(", ")})")
}

// Returns a name such as "rows * 6/5", or with places, "(dx + dy) * 1.20".
pub fn version_name(
  original: Str,
  is_combination: Bool,
  factor: Ratio,
  places: Places?,
  taken: Set<Text>,
) -> Text {
  claim not taken.has(result)
  claim if places is some(count) and has_places(factor, count) {
    names_factor(result, original, factor, count)
  }

  number = if places is some(count) { decimal_text(factor, count) } else { "{factor}" }
  ending = " * {number}"

  // The factor has to apply to all of the original. The combination has brackets of its own.
  needs_brackets = not is_combination and not is_one_word(original)
  operand = bracketed_while(
    name => (needs_brackets and name == original) or taken.has(name + ending),
    original,
  )

  operand + ending
}

fn bracketed_while(is_unfit: pure fn(Str) -> Bool, name: Str) -> Text {
  claim not is_unfit(result) and encloses(result, name)

  var bracketed: Text = name
  while is_unfit(bracketed) { bracketed = "({bracketed})" }

  bracketed
}

fn is_one_word(name: Str) -> Bool {
  not name.is_empty() and name.skip(0, word_bytes) == name.size
}

// Whether the name is the original's in any brackets, then " * ", and then the factor as a decimal.
internal spec fn names_factor(name: [u8], original: [u8], factor: Ratio, places: Places) -> Bool {
  any at in 0..=name.size - 3 {
    encloses(name[..at], original)
      and name[at..at + 3] == " * "
      and spells(name[at + 3..], factor, places)
  }
}

// Whether the text is the name, inside no brackets or any number of pairs.
spec fn encloses(text: [u8], name: [u8]) -> Bool {
  decreases text.size

  text == name
    or (text.size >= 2
      and text[0] == '('
      and text[text.size - 1] == ')'
      and encloses(text[1..text.size - 1], name))
}
