// The names that the lab gives to plates, samples and markers.

const name_characters =
  ascii_set_where(c => c is 'a'..='z' | 'A'..='Z' | '0'..='9' | '.' | '_' | '-')

// Names are compared exactly, so they have no spaces or look-alike characters to differ by. They're
// also safe in a path, and as the name of a download.
pub type Name = Text
  where is_name(it), "must be 1 to 64 letters, digits or . _ -, and begin with a letter or a digit"

pub fn is_name(text: Str) -> Bool {
  1 <= text.size <= 64
    and (text[0].is_letter() or text[0].is_digit())
    and text.bytes.all(c => name_characters.has(c))
}

expect ["Col-0", "7", "chr1_204.5", "x".repeat(64)].all(text => is_name(text))
expect not ["", "..", "-a", "a b", "a/b", "é", "x".repeat(65)].any(text => is_name(text))
