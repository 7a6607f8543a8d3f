part of ice

// The search has marked every neighbor that this cell holds.
spec fn has_spread(ground: Grounds, cracked: Cracks, held: [Bool], cell: Cell) -> Bool {
  require held.size == cell_count

  every next in neighbors(cell) {
    if holds(ground, cracked, cell, next) { held[next] }
  }
}

// All the land is marked, and nothing that isn't held. Each marked cell is either waiting its turn
// or has had it.
spec fn is_searching(ground: Grounds, cracked: Cracks, held: [Bool], waiting: [Cell]) -> Bool {
  held.size == cell_count
    and (every c in waiting { held[c] })
    and (every c in 0..cell_count {
      if ground[c] == :land { held[c] }
    })
    and (every c in 0..cell_count {
      if held[c] { is_held(ground, cracked, c) }
    })
    and (every c in 0..cell_count {
      if held[c] and not waiting.has(c) { has_spread(ground, cracked, held, c) }
    })
}

proof fn search_begins(ground: Grounds, cracked: Cracks, held: [Bool], waiting: [Cell]) {
  require held.size == cell_count
  require every c in 0..cell_count {
    held[c] == (ground[c] == :land) and held[c] == waiting.has(c)
  }

  claim is_searching(ground, cracked, held, waiting)

  prove every c in 0..cell_count {
    if held[c] { is_held(ground, cracked, c) }
  } by {
    land_is_held(ground, cracked, c)
  }
}

proof fn land_is_held(ground: Grounds, cracked: Cracks, cell: Cell) {
  require ground[cell] == :land
  claim is_held(ground, cracked, cell)
  prove is_bridge(ground, cracked, Path { cells: [cell] }, cell)
}

proof fn bridge_grows(ground: Grounds, cracked: Cracks, cell: Cell, next: Cell) {
  require is_held(ground, cracked, cell)
    and neighbors(cell).has(next)
    and holds(ground, cracked, cell, next)
  claim is_held(ground, cracked, next)
  prove every path: Path {
    if is_bridge(ground, cracked, path, cell) { is_held(ground, cracked, next) }
  } by {
    prove is_bridge(ground, cracked, Path { cells: path.cells + [next] }, next)
  }
}

// Once the search has nowhere left to spread, it has marked every cell of every bridge.
proof fn held_is_marked(ground: Grounds, cracked: Cracks, held: [Bool], cell: Cell) {
  require held.size == cell_count and is_held(ground, cracked, cell)
  require every c in 0..cell_count {
    if ground[c] == :land { held[c] }
  }

  require every c in 0..cell_count {
    if held[c] { has_spread(ground, cracked, held, c) }
  }

  claim held[cell]

  prove every path: Path {
    if is_bridge(ground, cracked, path, cell) { held[cell] }
  } by {
    // The mark passes along the bridge from the shore, one cell at a time.
    prove every i in 0..path.cells.size { held[path.cells[i]] }
  }
}

// Each cell of a bridge is held by the part that leads to it, so none of the bridge drifts away.
proof fn stays_held(before: Grounds, cracked: Cracks, after: Grounds, cell: Cell) {
  require has_drifted(before, cracked, after) and is_held(before, cracked, cell)
  claim is_held(after, cracked, cell)
  prove every path: Path {
    if is_bridge(before, cracked, path, cell) { is_held(after, cracked, cell) }
  } by {
    prove every i in 0..path.cells.size { is_held(before, cracked, path.cells[i]) } by {
      prove is_bridge(before, cracked, Path { cells: path.cells[..i + 1] }, path.cells[i])
    }
  }
}
