// Comparing names. Two are alike if they differ only in capitals, spacing, hidden characters, or
// the style of a dash or a quotation mark.
import unicode

pub fn are_alike(one: Str, other: Str) -> Bool { name_key(one) == name_key(other) }

// Names have the same key just when they're alike.
pub fn name_key(name: Str) -> Text {
  var plain = ""
  for c in name.chars {
    if not unicode.is_default_ignorable(c) { plain.push_char(plain_mark(c)) }
  }

  unicode.words(unicode.name_key(plain)).join(" ")
}

fn plain_mark(c: Char) -> Char {
  match c {
    '‘' | '’' | 'ʼ' => '\''
    '“' | '”' => '"'
    else => if unicode.category(c) is :dash_punctuation { '-' } else { c }
  }
}
