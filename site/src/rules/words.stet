// The built-in list of words, and the two ways to read one. Typing is read strictly, since the
// player can be told of a slip and mend it. A saved word is read leniently, so that a crossing
// opens if it can.

pub const shortest = 3
pub const longest = 7

// One word on each line, in small letters. The file also begins with an empty line, so every word
// has a line break on both sides.
const list: Str = embed "words.txt"

// Whether these capitals are a word in the list.
pub fn is_word(word: Str) -> Bool {
  word.bytes.all(letter => letter is 'A'..='Z') and list.contains("\n{word.lower_ascii()}\n")
}

const space = ascii_set(" ")

// The word that some typing stands for. Only its case and the spaces round it are changed.
pub fn from_typing(typed: Str) -> Text {
  claim any start in 0..=typed.size - result.size {
    result.bytes == typed.bytes[start..start + result.size].upper_ascii()
      and every i, byte in typed.bytes { start <= i < start + result.size or byte == ' ' }
  }

  claim result.bytes.first() != ' ' and result.bytes.last() != ' '

  typed.trim_chars(space).upper_ascii()
}

// The letters that a saved word is played as. Any other character is dropped, and so is any letter
// past the seventh.
pub fn from_saved(saved: Str) -> Text {
  claim result.size <= longest and every letter in result.bytes { letter is 'A'..='Z' }
  spec letters = saved.upper_ascii().bytes.filter(letter => letter is 'A'..='Z')
  claim result.bytes == letters[..min(letters.size, longest)]

  // So a word that has been played reads back from the logbook as itself.
  claim if saved.size <= longest and saved.bytes.all(letter => letter is 'A'..='Z') {
    result == saved
  }

  var word = ""
  for letter in saved.upper_ascii().bytes {
    if letter is 'A'..='Z' and word.size < longest { word.push(letter) }
  }

  word
}

pub type Flaw = not_letters | too_long

// Why this can't be a word or the start of one, whatever is on the ice.
pub fn flaw(word: Str) -> Flaw? {
  spec is_letters = every letter in word.bytes { letter is 'A'..='Z' }
  claim match result {
    some(:not_letters) => not is_letters
    some(:too_long) => is_letters and word.size >= 8
    none => is_letters and word.size <= 7
  }

  // The page cracks a word by saving it, so it has to read back as itself.
  claim if result is none { from_saved(word) == word }

  if not word.bytes.all(letter => letter is 'A'..='Z') { return :not_letters }
  if word.size > longest { return :too_long }
  none
}
