// What the readers of the files have in common.
import unicode

pub type Source = recipes | book | stock | waste

pub data Mistake { source: Source, line: Int, message: Text }

pub fn Source.mistake(self, line: Int, take message: Text) -> Mistake {
  Mistake { source: self, line, message }
}

// Names are compared by their keys, so "Caffè" and "CAFFÈ " are the same thing.
pub type NameKey = distinct Text

pub fn key_of(name: Str) -> NameKey { NameKey(unicode.name_key(name)) }

// An editor may show any of these as the end of a line.
pub fn is_line_break(c: Char) -> Bool { c is '\n'..='\r' | '\u{85}' | '\u{2028}' | '\u{2029}' }
