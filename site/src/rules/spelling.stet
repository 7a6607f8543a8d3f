// Where a word's crack runs, and how much breath it takes.
import ./ice { Sheet }
import ./lattice { Node, Seam, joins, line, seam_along }

// A weak spot in the ice. Its letter is a capital.
pub data Spot { letter: u8, node: Node }

// Whether these stops spell the word. Each has to be a weak spot that still has some ice round it.
pub spec fn spells(sheet: Sheet, spots: [Spot], word: [u8], stops: [Node]) -> Bool {
  stops.size == word.size and every i in 0..word.size {
    sheet.has_ice_at(stops[i]) and spots.has(Spot { letter: word[i], node: stops[i] })
  }
}

// How far these stops are from the whales, all added up.
pub spec fn remoteness(stops: [Node], whales: Node) -> Int {
  stops.sum(stop => lattice.distance(stop, whales))
}

// The way to spell a word that takes least breath, or none if the ice lacks one of its letters. Of
// ways that cost the same, it's the one that keeps nearest to the whales.
//
// This tries every way. Going a letter at a time wouldn't do, since a word can double back along
// its own crack, and what a stretch costs then depends on all that came before it.
pub fn cheapest_stops(sheet: Sheet, spots: [Spot], word: [u8], whales: Node) -> List<Node>? {
  claim if result is some(stops) { spells(sheet, spots, word, stops) }
  claim every other: List<Node> {
    if spells(sheet, spots, word, other) {
      result is some(stops) and cost(sheet, stops) <= cost(sheet, other)
    }
  }

  claim every other: List<Node> {
    if result is some(stops)
        and spells(sheet, spots, word, other)
        and cost(sheet, other) == cost(sheet, stops) {
      remoteness(stops, whales) <= remoteness(other, whales)
    }
  }

  spellings(sheet, spots, word).min_by(stops => {
    (cost(sheet, stops), stops.sum(stop => lattice.distance(stop, whales)))
  })
}

fn spellings(sheet: Sheet, spots: [Spot], word: [u8]) -> List<List<Node>> {
  claim every stops in result { spells(sheet, spots, word, stops) }
  claim every stops: List<Node> {
    if spells(sheet, spots, word, stops) { result.has(stops) }
  }

  letter = word.last() else return [[]]
  last = word.size - 1
  starts = spellings(sheet, spots, word[..last])
  ends = spots.filter(spot => spot.letter == letter and sheet.has_ice_at(spot.node))
  all = starts.flat_map(start => ends.map(end => start + [end.node]))
  prove every stops: List<Node> {
    if spells(sheet, spots, word, stops) { all.has(stops) }
  } by {
    prove starts.has(stops[..last])
    prove ends.has(Spot { letter, node: stops[last] })
    prove stops == stops[..last] + [stops[last]]
  }

  all
}

// A crack takes one breath for each seam that it breaks.
pub fn cost(sheet: Sheet, stops: [Node]) -> Size {
  claim result == range_list(0, lattice.seam_count)
    .count(seam => sheet.is_whole(seam) and runs_along(trail(stops), seam))

  fresh = fresh_seams(sheet, stops)

  // Neither list has a seam twice, and each has all of the other's, so they're the same size.
  spec broken = range_list(0, lattice.seam_count)
    .filter(seam => sheet.is_whole(seam) and runs_along(trail(stops), seam))
  proof pigeonhole(fresh, seam => Int(seam), broken)
  proof pigeonhole(broken, seam => seam, fresh.map(seam => Int(seam)))
  fresh.size
}

// The seams that a crack through these stops would break, with none of them listed twice.
pub fn fresh_seams(sheet: Sheet, stops: [Node]) -> List<Seam> {
  claim every seam: Seam {
    result.has(seam) == (sheet.is_whole(seam) and runs_along(trail(stops), seam))
  }

  // No word takes more breath than the distance that it covers.
  claim result.size <= span(stops)

  // Nobody pays for an old crack, or for the same new one twice.
  claim every seam in result { not sheet.cracked[seam] }
  claim every later in 0..result.size {
    every earlier in 0..later { result[earlier] != result[later] }
  }

  var fresh = List<Seam>()
  for seam in seams_on(trail(stops)) {
    if sheet.is_whole(seam) and not fresh.has(seam) { fresh.push(seam) }
  }

  fresh
}

// Every node that a crack passes, in order, as it runs straight from each stop to the next.
pub fn trail(stops: [Node]) -> List<Node> {
  claim every i in 1..result.size { lattice.distance(result[i - 1], result[i]) == 1 }
  claim result.size == if stops.size > 0 { 1 + span(stops) } else { 0 }

  // It comes to each stop in turn, as soon as it can have got there from the one before.
  claim every i in 0..stops.size { result[span(stops[..i + 1])] == stops[i] }
  claim every stop in stops { result.has(stop) }

  // Between two stops it always takes the same line, so a later word can follow it for nothing.
  claim result == lines_through(stops)

  first = stops.first() else return []
  var nodes: List<Node> = [first]
  for i in 1..stops.size {
    invariant nodes.size > 0 and nodes[nodes.size - 1] == stops[i - 1]

    nodes.extend(line(stops[i - 1], stops[i])[1..])
  }

  nodes
}

pub spec fn lines_through(stops: [Node]) -> [Node] {
  if stops.size < 2 { return stops }
  last = stops.size - 1
  lines_through(stops[..last]) + line(stops[last - 1], stops[last])[1..]
}

// The distance from the first stop to the last, by way of the others.
pub spec fn span(stops: [Node]) -> Int {
  if stops.size < 2 { return 0 }
  last = stops.size - 1
  span(stops[..last]) + lattice.distance(stops[last - 1], stops[last])
}

// Whether a crack that passes these nodes runs along this seam.
pub spec fn runs_along(nodes: [Node], seam: Seam) -> Bool {
  any i in 1..nodes.size { joins(seam, nodes[i - 1], nodes[i]) }
}

fn seams_on(nodes: [Node]) -> List<Seam> {
  proved require every i in 1..nodes.size { lattice.distance(nodes[i - 1], nodes[i]) == 1 }
  claim result.size == max(nodes.size - 1, 0)
  claim every seam: Seam { result.has(seam) == runs_along(nodes, seam) }

  List.filled_by(max(nodes.size - 1, 0), i => seam_along(nodes[i], nodes[i + 1]))
}
