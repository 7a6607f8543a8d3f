// On a few numbered ice, taking the best word each time runs out of words or misses par. Each of
// those has a detour, which is a list of everyday words that does cross it within par.
import ./passages { Passage }

// Each line has a number and then its words. slow/check_every_ice.stet sees that none is missing.
const list: Str = embed "detours.txt"

// This is empty if the passage has no detour.
pub fn across(passage: Passage) -> List<Text> {
  :ice(number) = passage else return []
  line = list.lines().first_where(line => line.starts_with("{number} ")) else return []
  line.words().list()[1..].map(word => "{word}")
}

// The detour's next word, for a player who has cracked only its first few, in order.
pub fn next_word(passage: Passage, cracked: [Text]) -> Text? {
  detour = across(passage)
  if cracked.size < detour.size and detour[..cracked.size] == cracked {
    detour[cracked.size]
  } else {
    none
  }
}
