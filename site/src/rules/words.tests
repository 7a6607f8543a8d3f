test "every word in the list is in small letters, and of a length that can be typed" {
  words = list.lines()[1..]
  expect words.size > 28_000
  expect words.all(word => shortest <= word.size <= longest and tidy(word).lower_ascii() == word)
  expect is_word(tidy(words[0])) and is_word(tidy(words[words.size - 1]))
}

expect is_word("ICE") and is_word("WHALES") and is_word("BOWHEAD")
expect not is_word("") and not is_word("WHAL") and not is_word("HALEB") and not is_word("AT")
expect not is_word("ice") and not is_word("ICE\nICEBERG")

expect tidy(" b0w-héad") == "BWHAD"
expect tidy("migration") == "MIGRATI"
