// The words by which the desk knows things. They're kept in capitals, so that two spellings can't
// stand for the same thing.

// The name of a hotel, a district, a tour group, a family or a bus.
pub type Name = Text where is_name(it)

fn is_name(text: Str) -> Bool {
  1 <= text.size <= 32
    and not text.starts_with("-")
    and text.bytes.all(c => c is 'A'..='Z' | '0'..='9' | '-')
}

// This is what tells one pilgrim from another. It has no punctuation, so there's one way to write
// it.
pub type Passport = Text where is_passport(it)

fn is_passport(text: Str) -> Bool {
  1 <= text.size <= 20 and text.bytes.all(c => c is 'A'..='Z' | '0'..='9')
}

// A person's own name, in any script. The parser asks more of a new name than this does, since
// the names in older data folders still have to pass.
pub type FullName = Text where is_full_name(it)

fn is_full_name(text: Str) -> Bool {
  1 <= text.size <= 200 and not text.char_list().any(c => c.is_unsafe_to_print())
}
