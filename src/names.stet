// The words by which the desk knows things. They're kept in capitals, so that two spellings can't
// stand for the same thing.

// The name of a hotel, a district, a tour group, a family or a bus.
pub type Name = Text where is_name(it)

fn is_name(text: Str) -> Bool {
  1 <= text.size <= 32
    and not text.starts_with("-")
    and text.bytes.all(c => c is 'A'..='Z' | '0'..='9' | '-')
}
