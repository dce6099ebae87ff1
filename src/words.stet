// The words of a passage.

// The characters from `start` up to `end`, with their punctuation and the space after them. That
// space is struck in the same rush as the word.
pub data Word { start: Int, end: Int }

pub fn Word.has(self, at: Int) -> Bool { @start <= at < @end }

// One whole word: it starts after a space and runs to the next, or else to an end of the passage.
pub spec fn is_word(word: Word, passage: [Char]) -> Bool {
  0 <= word.start < word.end <= passage.size
    and (word.start == 0 or passage[word.start - 1] == ' ')
    and (word.end == passage.size or passage[word.end - 1] == ' ')
    and every at in word.start..word.end - 1 { passage[at] != ' ' }
}

pub fn word_at(passage: [Char], at: Size) -> Word {
  require at < passage.size
  claim never panics
  claim is_word(result, passage) and result.has(at)

  start = if passage[..at].find_last_where(c => c == ' ') is some(space) { space + 1 } else { 0 }
  end = if passage[at..].find(' ') is some(space) { at + space + 1 } else { passage.size }
  Word { start, end }
}

pub fn Word.spelling(self, passage: [Char]) -> Text {
  var text = ""
  for character in passage[@start..@end] { text.push_char(character) }
  text.trim_chars(word_edges)
}

const word_edges = ascii_set(" ,.;:!?")
