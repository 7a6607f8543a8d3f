// Reads a saved logbook a value at a time, so that damage to one doesn't lose another.
import json
import ./legs { Leg }
import ./logbook { Entry, Logbook }
import ./numbered { IceNumber }

// Neither a repeated name nor deep nesting in one place should make the whole text unreadable.
const forgiving = json.Options { allow_duplicates: true, keep_deeper_raw: true }

// All that can be read of this text, or none if it isn't a JSON object.
pub fn read_logbook(text: Str) -> Logbook? {
  claim if result is some(book) {
    every _, entry in book.entries { (entry.best else 1) > 0 }
  }

  saved = json.parse_with(text, forgiving) catch _ { return none }
  if saved.root().as_object() is none { return none }

  var book = Logbook {}
  if readable<Leg>(saved.at("leg")) is some(leg) { book.leg = leg }
  book.ice = readable<IceNumber>(saved.at("ice"))
  for member in saved.at("entries").as_object() else json.no_members {
    book.entries[member.name] = read_entry(member.value)
  }

  book
}

fn read_entry(saved: json.Node) -> Entry {
  var entry = Entry {}
  if readable<List<Text>>(saved.at("words")) is some(words) { entry.words = words }
  if readable<Int>(saved.at("best")) is some(best) and best > 0 { entry.best = best }
  entry
}

fn readable<T: json.Json + Owned>(value: json.Node) -> T? { json.try_decode<T>(value.json()) }

// Whether `read_logbook` has to leave any of this text out.
pub fn is_damaged(text: Str) -> Bool {
  whole = json.try_decode<Logbook>(text) else return true
  read_logbook(text) != whole
}
