import ./logbook { Entry }
import ./passages { Passage }

fn offered(date: Str) -> Int {
  ice_on(day_of(Date.parse(date) else panic("{date} is a date")))
}

test offered {
  "0001-01-01" => 1
  "2026-12-31" => 1
  "2027-01-01" => 1
  "2027-01-02" => 2
  "2027-01-09" => 9
  "2028-03-01" => 426
  "2054-05-16" => 9998
  "2054-05-17" => 9999
  "2054-05-18" => 9999
  "9999-12-31" => 9999
}

fn with_bests(numbers: [Int]) -> Logbook {
  var book = Logbook {}
  for number in numbers {
    book.entries[Passage.ice(number).key()] = Entry { best: 100 }
  }

  book
}

test "the streak counts back from today's ice, or else from yesterday's" {
  expect streak(with_bests([4, 6, 7, 8, 10]), 9) == 3
  expect streak(with_bests([4, 6, 7, 8, 9, 10]), 9) == 4
  expect [9, 10, 11, 12].map(day => streak(with_bests([4, 5, 6, 7, 8, 9, 10]), day)) == [6, 7, 7, 0]
}

test "words with no best make no streak" {
  var book = with_bests([7])
  book.entries["ice_8"] = Entry { words: ["SEA"] }
  expect streak(book, 9) == 0 and streak(Logbook {}, 9) == 0
}

test "the streak stops at the ends of the range" {
  expect [-5, 1, 2, 3, 4].map(day => streak(with_bests([1, 2]), day)) == [1, 1, 2, 2, 0]
  expect [9999, 10_000].map(day => streak(with_bests([9998]), day)) == [1, 0]
  expect streak(with_bests(List.filled_by(9999, i => i + 1)), 20_000) == 9999
}

test "another ice is one with no best, or any other once they all have one" {
  every_number = List.filled_by(9999, i => i + 1)
  expect others(with_bests(every_number.filter(n => n != 1 and n != 9 and n != 9999)), 9)
    == [1, 9999]
  rest = others(with_bests(every_number.filter(n => n != 9)), 9)
  expect rest.size == 9998 and not rest.has(9)
}
