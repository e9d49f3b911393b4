// The ids and names that clients choose.
import unicode

// A device makes its own ids, so that it can refer to a new field before the server has seen it.
pub type Id = Text where is_id(it), "must be 1 to 64 letters, digits, hyphens or underscores"

// A name for people to read, in any script.
pub type Name = Text where not it.is_blank() and it.size <= 300, "must be 1 to 300 bytes of text"

fn is_id(text: Str) -> Bool {
  1 <= text.size <= 64
    and text.bytes.all(byte => byte is 'a'..='z' | 'A'..='Z' | '0'..='9' | '-' | '_')
}

test is_id {
  "plot_17-B"    => true
  "a".repeat(64) => true
  "a".repeat(65) => false
  ""             => false
  "17/B"         => false
}

// Crops and seasons are compared by this. It ignores case, how a letter's marks were typed, white
// space other than that there's some between words, and four characters of no width.
pub fn name_key(name: Str) -> Text {
  // These go first, since one may stand between two spaces, or between a letter and its mark.
  var visible: Text = ""
  for char in name.chars {
    if char is not '\u{200b}'..='\u{200d}' | '\u{feff}' { visible.push_char(char) }
  }

  unicode.name_key(unicode.words(visible).join(" "))
}

// Identifies a season, however its name was typed. `text` is the `name_key`, which replies give.
pub type SeasonKey { pub readonly text: Text }

pub SeasonKey is Equal
pub SeasonKey is Ordered

pub fn SeasonKey.new(name: Str) -> SeasonKey { SeasonKey { text: name_key(name) } }
