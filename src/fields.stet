// Inputs that several routes share.
import sql
import unicode
import server/owned

// A repeat is known by its name or reference, so what can't be seen would let it count twice. But
// some scripts need invisible characters inside a name.
pub type Name = Text
  where 1 <= it.char_count() <= 100 and not is_padded(it),
    "must have 1 to 100 characters, with no space or invisible one at either end"

pub type Reference = Text
  where 1 <= it.char_count() <= 100 and not is_padded(it) and not it.chars.any(is_hidden),
    "must have 1 to 100 characters, with no control or invisible one, and no space at either end"

fn is_padded(text: Str) -> Bool {
  unicode.trim_where(text, c => c.is_space() or is_hidden(c)) != text
}

fn is_hidden(c: Char) -> Bool {
  match c {
    // Unicode doesn't call these ignorable, though they draw nothing.
    '\u{2800}' => true                 // the blank Braille pattern
    '\u{fff9}'..='\u{fffc}' => true    // the anchors of annotations and embedded objects
    '\u{13430}'..='\u{1343f}' => true  // the controls that lay out hieroglyphs
    '\u{1d159}' => true                // the null notehead
    else => unicode.is_default_ignorable(c)
      or unicode.category(c) is :control | :line_separator | :paragraph_separator
  }
}

// Picks the rows whose reference differs from this one at most in the case of A to Z. Under another
// collation than "C", `lower` would change other letters too.
pub fn has_reference(reference: Reference) -> sql.Fragment<Reference> {
  "lower(reference collate \"C\") = {reference.lower_ascii()}"
}

// Reads a list's `after` and `limit` from the query string.
pub type Paging = owned.Wanted<100>
