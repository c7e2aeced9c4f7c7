// Names the rows that an audit makes, so that each reads one way and is no other row's.

const word_bytes = ascii_set_where(c => c is 'a'..='z' | 'A'..='Z' | '0'..='9' | '_')

// Puts a name in brackets unless it's one word, so that a factor after it applies to all of it.
pub fn as_operand(name: Str) -> Text {
  claim encloses(result, name)

  if not name.is_empty() and name.skip(0, word_bytes) == name.size { name } else { "({name})" }
}

// Joins the two parts, with as many pairs of brackets round the first as it takes to be new.
pub fn unused_name(first: Str, last: Str, taken: Set<Text>) -> Text {
  claim not taken.has(result) and result.ends_with(last)
  claim every name: Text {
    if encloses(first, name) { encloses(result.bytes[..result.size - last.size], name) }
  }

  var part: Text = first
  while taken.has(part + last) { part = "({part})" }

  part + last
}

// Whether the text is the name, inside no brackets or any number of pairs.
pub spec fn encloses(text: [u8], name: [u8]) -> Bool {
  decreases text.size

  text == name
    or (text.size >= 2
      and text[0] == '('
      and text[text.size - 1] == ')'
      and encloses(text[1..text.size - 1], name))
}
