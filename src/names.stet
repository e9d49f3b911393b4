// The ids and names that clients choose.

// A device makes its own ids, so that it can refer to a new field before the server has seen it.
pub type Id = Text where is_id(it), "must be 1 to 64 letters, digits, hyphens or underscores"

// A name for people to read, in any script.
pub type Name = Text where not it.is_blank() and it.size <= 300, "must be 1 to 300 bytes of text"

fn is_id(text: Str) -> Bool {
  1 <= text.size <= 64
    and text.bytes.all(byte => byte is 'a'..='z' | 'A'..='Z' | '0'..='9' | '-' | '_')
}

test is_id {
  "plot_17-B"    => true
  "a".repeat(64) => true
  "a".repeat(65) => false
  ""             => false
  "17/B"         => false
}

// Names are compared by this. It ignores outer spaces and the case of A to Z, and nothing else.
pub fn name_key(name: Str) -> Text { name.trim().lower_ascii() }
