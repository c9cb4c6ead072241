// Memories in words, with the landmarks under the names that they have now.
import ./album
import ./notes
import ./rules/memories { Memory }
import ./rules/phrases

pub fn phrase(memory: Memory) -> Text { phrases.phrase(memory, notes.book, album.library) }

pub fn contradiction(named: [Memory]) -> Text {
  phrases.contradiction(named.map(memory => phrase(memory)))
}
