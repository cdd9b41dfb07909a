// Whether the text can stand as one field in a line of output.
pub fn is_word(text: Str) -> Bool {
  not text.is_empty() and text.chars.all(c => not c.is_space() and not c.is_unsafe_to_print())
}

test is_word {
  "S12"         => true
  "Süd/4a"      => true
  ""            => false
  "two words"   => false
  "two\nlines"  => false
  "\u{1b}[31m"  => false
  "no\u{a0}gap" => false
}
