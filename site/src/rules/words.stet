// The built-in list of words.

pub const shortest = 3
pub const longest = 7

// One word on each line, in small letters. The file also begins with an empty line, so every word
// has a line break on both sides.
const list: Str = embed "words.txt"

// Whether these capitals are a word in the list.
pub fn is_word(word: Str) -> Bool {
  word.bytes.all(letter => letter is 'A'..='Z') and list.contains("\n{word.lower_ascii()}\n")
}

// What's left of some typing that could be part of a word, in capitals.
pub fn tidy(typed: Str) -> Text {
  claim result.size <= longest and every letter in result.bytes { letter is 'A'..='Z' }
  spec letters = typed.upper_ascii().bytes.filter(letter => letter is 'A'..='Z')
  claim result.bytes == letters[..min(letters.size, longest)]

  // So a word that has been played reads back from the logbook as itself.
  claim if typed.size <= longest and typed.bytes.all(letter => letter is 'A'..='Z') {
    result == typed
  }

  var word = ""
  for letter in typed.upper_ascii().bytes {
    if letter is 'A'..='Z' and word.size < longest { word.push(letter) }
  }

  word
}
