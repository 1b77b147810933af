// What centers, storms and people may be called.

// Identifies a center or a storm in paths and lists. A center's code also names the area it serves.
pub type Code = Text where is_code(it), "must be 1 to 40 lowercase letters, digits or hyphens"

pub type Name = Text where 1 <= it.char_count() <= 200

fn is_code(text: Str) -> Bool {
  1 <= text.size <= 40 and text.bytes.all(byte => byte is 'a'..='z' | '0'..='9' | '-')
}

expect is_code("north-2")
expect not is_code(each("", "North", "a b", "a/b", "é"))
