const name_characters = ascii_set_where(c => c.is_letter() or c.is_digit() or "-_.:=,".has(c))

// The id of a connection or a device. It can go in a URL's path as it is, so it can't be "..".
pub type Name = Text
  where is_name(it), "must be 1 to 200 letters, digits or -_.:=, and can't begin with a dot"

fn is_name(text: Str) -> Bool {
  1 <= text.size <= 200
    and not text.starts_with(".")
    and text.bytes.all(c => name_characters.has(c))
}

test is_name {
  "SubNetwork=1,ME=site-7.a" => true
  ""                         => false
  ".."                       => false
  "a/b"                      => false
  "a b"                      => false
}
