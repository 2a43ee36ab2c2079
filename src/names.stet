// The kinds of text that people give.

// Short text that people write. It's kept to one line, so that it can't pass for more in a mail.
pub type Label = Text where is_label(it), "must be one line of 1 to 120 bytes"

fn is_label(text: Str) -> Bool {
  text.size <= 120 and not text.is_blank() and not text.chars.any(c => c.is_unsafe_to_print())
}

// An id that people choose, and that can go in a path as it is.
pub type Code = Text
  where is_code(it),
    "must be 1 to 64 letters, digits, dots, dashes or underscores, and not begin with a dot"

fn is_code(text: Str) -> Bool {
  1 <= text.size <= 64
    and not text.starts_with(".")
    and text.bytes.all(b => b.is_letter() or b.is_digit() or b is '.' | '-' | '_')
}
