// When two spellings are the same word.
import unicode

// Capitals, extra spaces and the shape of an apostrophe don't matter. Accents do, and so does ß,
// which is why this isn't `unicode.name_key`.
pub fn key(text: Str) -> Text {
  var folded = ""
  for char in unicode.nfc(unicode.words(text).join(" ")).chars {
    folded.push_char(match char {
      '’' => '\''
      'İ' => 'i'
      else => unicode.fold_char(char)
    })
  }

  folded
}

pub fn is_same(a: Str, b: Str) -> Bool { key(a) == key(b) }
