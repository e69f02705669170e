// A bracket that she has opened on the page, and hasn't closed yet.
import unicode
import ./page { Gap, Phrase, Piece }
import ./spelling

// `reopened` is the gap that it was, if she has gone back into one.
pub data Bracket { opening: Char, typed: Text = "", reopened: Gap? = none }

// Chinese and Japanese keyboards have brackets of their own.
pub fn is_opening(char: Char) -> Bool { char is '[' | '［' | '【' }

pub fn is_closing(char: Char) -> Bool { char is ']' | '］' | '】' }

pub fn Bracket.reopen(gap: Gap) -> Bracket {
  Bracket { opening: '[', typed: gap.borrowed, reopened: gap }
}

pub fn Bracket.text(self) -> Text { "{@opening}{@typed}" }

// A borrowed word stays on one line.
pub fn Bracket.paste(edit self, text: Str) {
  for char in text.replace("\r\n", "\n").chars {
    @typed.push_char(if char.is_space() { ' ' } else { char })
  }
}

pub fn Bracket.erase_last_letter(edit self) {
  require not @typed.is_empty()

  @typed.truncate(unicode.grapheme_start(@typed, @typed.size - 1))
}

// Closing it makes an open gap, or plain text if it's blank.
pub fn Bracket.closed_by(self, closing: Char) -> Piece {
  borrowed = Phrase.of(@typed) else return :prose("{@text()}{closing}")
  :gap(Gap { borrowed, tried: @tried() })
}

// A try stays with its gap, unless she has changed the word that it was a try for.
fn Bracket.tried(self) -> Phrase? {
  gap = try @reopened
  if spelling.is_same(gap.borrowed, @typed) { gap.tried } else { none }
}
