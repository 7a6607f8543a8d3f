// Which numbered ice the player is offered, and the streak that they've kept up.
import time { Date }
import ./logbook { Logbook }
import ./numbered { IceNumber }

const first_day = Date { year: 2027, month: 1, day: 1 }

// A day by the player's calendar, counted so that 1 January 2027 is day 1.
pub fn day_of(date: Date) -> Int { date.day_number() - first_day.day_number() + 1 }

pub fn ice_on(day: Int) -> IceNumber {
  claim result == if day < 1 { 1 } else if day > 9999 { 9999 } else { day }

  day.clamp(1, numbered.last)
}

fn has_best(book: Logbook, number: IceNumber) -> Bool { book.entry(:ice(number)).best is not none }

// A streak isn't broken by today's ice until the day is over.
pub fn streak(book: Logbook, today: Int) -> Int {
  spec from = if has_best(book, ice_on(today)) { ice_on(today) } else { ice_on(today - 1) }
  claim 0 <= result <= from
  claim every number: IceNumber {
    if from - result < number <= from { has_best(book, number) }
  }

  claim result == from or not has_best(book, from - result)

  latest = ice_on(if has_best(book, ice_on(today)) { today } else { today - 1 })
  var count = 0
  while count < latest and has_best(book, latest - count) { count += 1 }
  count
}

// The numbers that "Another ice" chooses from.
pub fn others(book: Logbook, current: IceNumber) -> List<IceNumber> {
  spec is_all_done = every number: IceNumber { number == current or has_best(book, number) }
  claim not result.is_empty()
  claim every number: IceNumber {
    result.has(number) == (number != current and (is_all_done or not has_best(book, number)))
  }

  numbers = List.filled_by(numbered.last, i => IceNumber(i + 1))
  prove every number: IceNumber { numbers[number - 1] == number and numbers.has(number) }
  all = numbers.filter(number => number != current)
  fresh = all.filter(number => not has_best(book, number))
  if fresh.is_empty() { all } else { fresh }
}
