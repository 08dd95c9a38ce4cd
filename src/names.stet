// The names and ids that staff load. They're compared exactly, so stray spaces are refused.
import unicode

pub type Name = Text
  where is_name(it),
    "must be 1 to 100 characters, with no control characters and no space at either end"

// An id from the store's own systems, which can also be part of a path.
pub type Code = Text
  where is_name(it) and not it.contains("/") and not has_dot_segment(it),
    "must be 1 to 100 characters, with no slash, no control characters, no space at either end, and no . or .. that stands alone"

const segment_ends = ascii_set(`;\`)

// The server refuses these in a path, where a proxy might take them for folders.
fn has_dot_segment(id: Str) -> Bool {
  id.split_in(segment_ends).any(part => part == "." or part == "..")
}

expect has_dot_segment(each(".", "..", "a;.", `..\a`))
expect not has_dot_segment(each("...", "a.b", "a.;b", `a\.b`))

fn is_name(text: Str) -> Bool {
  1 <= text.char_count() <= 100
    and unicode.trim(text) == text
    and not text.chars.any(char => char.is_unsafe_to_print())
}

expect is_name("EU 42 2/3") and is_name("Größe 9½")
expect not is_name(each("", " 9", "9 ", "9\n9", "a\0"))
