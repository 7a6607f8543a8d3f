test "every word in the list is in small letters, and of a length that can be typed" {
  words = list.lines()[1..]

  // Taking a word out cuts short any saved crossing that used it.
  expect words.size == 27_991
  expect words.all(
    word => shortest <= word.size <= longest and from_saved(word).lower_ascii() == word
  )
  expect is_word(from_saved(words[0])) and is_word(from_saved(words[words.size - 1]))
}

expect is_word("ICE") and is_word("WHALES") and is_word("BOWHEAD")
expect not is_word("") and not is_word("WHAL") and not is_word("HALEB") and not is_word("AT")
expect not is_word("ice") and not is_word("ICE\nICEBERG")

expect from_typing("  Sea s ") == "SEA S" and from_typing("   ") == ""
expect from_typing("\tpaté") == "\tPATé"

expect from_saved(" b0w-héad") == "BWHAD"
expect from_saved("migration") == "MIGRATI"

// These letters make many words, and many pieces of longer ones.
test "some letters are a word exactly when they're a whole line of the list" {
  listed = Set.of(list.lines()[1..])
  var tried: List<Text> = [""], found = 0
  for _ in 0..4 {
    tried = tried.flat_map(start => ["a", "e", "s", "t", "z"].map(letter => start + letter))
    for word in tried {
      expect (word, is_word(word.upper_ascii())) == (word, listed.has(word))
      if listed.has(word) { found += 1 }
    }
  }

  expect found > 15
}

// Whoever adds to the list, or replaces it, has to keep these out.
const slurs = "GIMP GYPSTER GYPSY KRAUT LIMEY MAMMY MIDGET MONGOL NIGGARD PAPIST WHITEY"

test "no word in the list begins with a slur, so none comes back as a plural or with an ending" {
  stems =
    slurs.lower_ascii().words().list().flat_map(slur => { ["{slur}", "{slur.trim_suffix("y")}ie"] })

  expect list.lines().filter(word => stems.any(stem => word.starts_with(stem))) == []
}

expect ["GYPSUM", "MAMMAL", "MIDGE", "WHITE"].all(word => is_word(word))
expect ["AXE", "DREAMT", "GREY", "LEAPT"].all(word => is_word(word))
