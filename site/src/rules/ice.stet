// The ice, the cracks in it, and the rule for what drifts away.
import ./lattice { Cell, Node, Seam, cell_count, neighbors, seam_between, seam_count, touches }

part proofs/ice

pub type Ground = water | ice | land

// What's in each cell, and which seams have been cracked.
pub type Grounds = List<Ground> where it.size == cell_count
pub type Cracks = List<Bool> where it.size == seam_count

pub spec data Path { cells: List<Cell> }

// A way out from the shore to a cell. It starts on land, and each step is onto ice and crosses no
// crack.
pub spec fn is_bridge(ground: Grounds, cracked: Cracks, path: Path, to: Cell) -> Bool {
  cells = path.cells
  cells.size > 0
    and ground[cells[0]] == :land
    and cells[cells.size - 1] == to
    and every i in 1..cells.size {
      neighbors(cells[i - 1]).has(cells[i])
        and ground[cells[i]] == :ice
        and not cracked[seam_between(cells[i - 1], cells[i])]
    }
}

// Whether uncracked ice connects this cell to the shore.
pub spec fn is_held(ground: Grounds, cracked: Cracks, cell: Cell) -> Bool {
  any path: Path { is_bridge(ground, cracked, path, cell) }
}

// Ice leaves exactly when nothing holds it to the shore, and nothing else changes.
pub spec fn has_drifted(before: Grounds, cracked: Cracks, after: Grounds) -> Bool {
  every cell in 0..cell_count {
    if before[cell] == :ice and not is_held(before, cracked, cell) {
      after[cell] == :water
    } else {
      after[cell] == before[cell]
    }
  }
}

pub type Sheet { pub readonly ground: Grounds, pub readonly cracked: Cracks }
  // No loose slab is ever left lying in the water.
  claim every cell in 0..cell_count {
    if @ground[cell] == :ice { is_held(@ground, @cracked, cell) }
  }

// Ice that the chart leaves adrift has gone before the whales come.
pub fn Sheet.new(ground: Grounds) -> Sheet {
  claim every seam in 0..seam_count { not result.cracked[seam] }
  claim has_drifted(ground, result.cracked, result.ground)

  cracked: Cracks = List.filled(seam_count, false)
  Sheet { ground: drift(ground, cracked), cracked }
}

// Whether there's anything left to crack along this seam. There isn't in an old crack, beside open
// water or through rock.
pub fn Sheet.is_whole(self, seam: Seam) -> Bool {
  spec beside = [@ground[lattice.sides(seam).0], @ground[lattice.sides(seam).1]]
  claim result == (not @cracked[seam] and beside.has(:ice) and not beside.has(:water))

  (a, b) = lattice.sides(seam)
  not @cracked[seam] and match (@ground[a], @ground[b]) {
    (:ice, :ice) | (:ice, :land) | (:land, :ice) => true
    else => false
  }
}

pub fn Sheet.has_ice_at(self, node: Node) -> Bool {
  // Rock doesn't count, so a weak spot on the shore goes with the last of its ice too.
  claim result == any cell: Cell { touches(cell, node) and @ground[cell] == :ice }

  node.cells().any(cell => @ground[cell] == :ice)
}

pub fn Sheet.is_clear_at(self, node: Node) -> Bool {
  claim result == every cell: Cell {
    if touches(cell, node) { @ground[cell] == :water }
  }

  node.cells().all(cell => @ground[cell] == :water)
}

// Cracks these seams, and lets go of whatever that cuts off.
pub fn Sheet.crack(edit self, seams: [Seam]) {
  // Old cracks remain, and no others are made.
  claim every seam in 0..seam_count { @cracked[seam] == ((old @cracked)[seam] or seams.has(seam)) }

  claim has_drifted(old @ground, @cracked, @ground)

  for seam in seams { @cracked[seam] = true }
  @ground = drift(@ground, @cracked)
}

fn drift(ground: Grounds, cracked: Cracks) -> Grounds {
  claim has_drifted(ground, cracked, result)
  claim every cell in 0..cell_count {
    if result[cell] == :ice { is_held(result, cracked, cell) }
  }

  held = held_cells(ground, cracked)
  after: Grounds =
    List.filled_by(cell_count, cell => if held[cell] { ground[cell] } else { Ground.water })
  prove every cell in 0..cell_count {
    if ground[cell] == :land { held[cell] }
  } by {
    land_is_held(ground, cracked, cell)
  }

  prove every cell in 0..cell_count {
    if after[cell] == :ice { is_held(after, cracked, cell) }
  } by {
    stays_held(ground, cracked, after, cell)
  }

  after
}

// Spreads out from the land over uncracked ice, and marks each cell that it gets to.
fn held_cells(ground: Grounds, cracked: Cracks) -> List<Bool> {
  claim result.size == cell_count
  claim every cell in 0..cell_count { result[cell] == is_held(ground, cracked, cell) }

  var held = ground.map(kind => kind == :land), waiting = cells_of(ground, :land)
  proof search_begins(ground, cracked, held, waiting)
  while waiting.pop() is some(cell) {
    invariant is_searching(ground, cracked, held, waiting)

    for side, next in neighbors(cell) {
      invariant is_searching(ground, cracked, held, waiting + [cell])
      invariant every done in neighbors(cell)[..side] {
        if holds(ground, cracked, cell, done) { held[done] }
      }

      if not held[next] and holds(ground, cracked, cell, next) {
        proof bridge_grows(ground, cracked, cell, next)
        held[next] = true
        waiting.push(next)
      }
    }
  }

  prove every cell in 0..cell_count {
    if is_held(ground, cracked, cell) { held[cell] }
  } by {
    held_is_marked(ground, cracked, held, cell)
  }

  held
}

pub fn cells_of(ground: Grounds, kind: Ground) -> List<Cell> {
  claim every cell in 0..cell_count { result.has(cell) == (ground[cell] == kind) }

  var cells = List<Cell>()
  for cell in 0..cell_count {
    if ground[cell] == kind { cells.push(cell) }
  }

  cells
}

// Whether a cell that's held also holds this neighbor.
fn holds(ground: Grounds, cracked: Cracks, cell: Cell, next: Cell) -> Bool {
  ground[next] == :ice and not cracked[seam_between(cell, next)]
}
