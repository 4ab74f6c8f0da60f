// Inputs that several routes share.
import sql
import unicode
import server/owned

// A repeat is known by its name or reference, so padding would let it count twice.
pub type Name = Text
  where 1 <= it.char_count() <= 100 and not is_padded(it),
    "must have 1 to 100 characters, with no space or invisible one at either end"

fn is_padded(text: Str) -> Bool {
  unicode.trim_where(text, c => c.is_space() or unicode.is_default_ignorable(c)) != text
}

// Picks the rows whose reference differs from this one at most in the case of A to Z. Under another
// collation than "C", `lower` would change other letters too.
pub fn has_reference(reference: Name) -> sql.Fragment<Name> {
  "lower(reference collate \"C\") = {reference.lower_ascii()}"
}

// Reads a list's `after` and `limit` from the query string.
pub type Paging = owned.Wanted<100>
