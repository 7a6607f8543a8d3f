// Draws charts for the numbered ice. A number has many drafts, and not all of them can be crossed.
//
// Players compare their crossings by number, so what this draws must never change. It uses only
// whole numbers, and only the calls of `random` that are the same in every release of Stet.
import random { Rng }
import ./chart { Chart }
import ./lattice { Node, columns, rows }
import ./spelling

// Every chart has the common letters, and draws the rest from the spares. None is there more than
// three times in all, since the search for the cheapest spelling tries every one.
const common_letters = "AAEEILNORST"
const spare_letters = "ABCCDDEFGHHIKLMMNOPPRSSTTUWY"

// A mark for each place in a drawing, in the form that `chart.parse` reads.
type Sketch { lines: List<List<u8>> }

pub fn draw(number: Int, draft: Int) -> Chart {
  var rng = random.stream(number, draft)
  var sketch = strait(edit rng)
  route = sketch.add_route(edit rng)
  for _ in 0..pick(edit rng, 1, 3) { sketch.add_headland(edit rng, route) }
  for _ in 0..pick(edit rng, 0, 2) { sketch.add_island(edit rng, route) }
  sketch.add_spots(edit rng)
  sketch.chart()
}

fn pick(edit rng: Rng, low: Int, high: Int) -> Int { low + rng.below(high - low + 1) }

// A line of this many points that slopes from one random height to the next, `stride` points on.
fn wander(edit rng: Rng, size: Int, stride: Int, low: Int, high: Int) -> List<Int> {
  var heights = List<Int>(), from = pick(edit rng, low, high)
  while heights.size < size {
    (to, run) = (pick(edit rng, low, high), pick(edit rng, stride, 2 * stride))
    for i in 0..run { heights.push((from * (run - i) + to * i + run / 2) / run) }
    from = to
  }

  heights
}

// Ice between a north shore and a south shore, with open water at each end.
fn strait(edit rng: Rng) -> Sketch {
  north = wander(edit rng, columns, stride: 5, low: 0, high: 2)
  south = wander(edit rng, columns, stride: 5, low: rows - 2, high: rows)
  west = wander(edit rng, rows + 1, stride: 3, low: 6, high: 10)
  east = wander(edit rng, rows + 1, stride: 3, low: 63, high: 68)
  lines = List.filled_by(rows + 1, y => List.filled_by(columns, x => {
    mark: u8 = if (x + y) % 2 == 1 {
      ' '
    } else if y <= north[x] or y >= south[x] {
      '#'
    } else if x <= west[y] or x >= east[y] {
      '~'
    } else {
      '.'
    }

    mark
  }))

  Sketch { lines }
}

// Only every other column of a row has a node, so this may be one column further east.
fn node_near(x: Int, y: Int) -> Node { Node { x: x + (x + y) % 2, y } }

// Marks the route's bends, and returns all of its dots.
fn Sketch.add_route(edit self, edit rng: Rng) -> List<Node> {
  var bends = List<Node>(), y = pick(edit rng, 7, 15)
  for (west, east) in [(4, 4), (13, 18), (25, 31), (39, 45), (52, 57), (68, 68)] {
    bend = node_near(pick(edit rng, west, east), y)
    @lines[bend.y][bend.x] = if @lines[bend.y][bend.x] == '~' { '@' } else { '*' }
    bends.push(bend)
    y = pick(edit rng, max(y - 5, 6), min(y + 5, rows - 6))
  }

  spelling.trail(bends)
}

fn all_nodes() -> List<Node> {
  var nodes = List<Node>()
  for y in 0..rows {
    for x in 0..columns {
      if lattice.node_at(x, y) is some(node) { nodes.push(node) }
    }
  }

  nodes
}

fn is_away_from(others: [Node], node: Node, steps: Int) -> Bool {
  others.all(other => lattice.distance(other, node) >= steps)
}

// Land keeps far enough from the route to leave room for a pool.
fn Sketch.add_land(edit self, route: [Node], covers: fn(Node) -> Bool) {
  for node in all_nodes() {
    if covers(node) and is_away_from(route, node, 3) { @lines[node.y][node.x] = '#' }
  }
}

fn Sketch.add_headland(edit self, edit rng: Rng, route: [Node]) {
  shore = rows * rng.below(2)
  (tip, length) = (pick(edit rng, 14, 58), pick(edit rng, 3, 7))

  // Each side widens by this many columns in two rows.
  (west_slope, east_slope) = (pick(edit rng, 2, 6), pick(edit rng, 2, 6))
  @add_land(route, node => {
    inland = length - (node.y - shore).abs()
    -inland * west_slope <= 2 * (node.x - tip) <= inland * east_slope
  })
}

// The smallest is a shoal. There's none if the coast and the route leave no room.
fn Sketch.add_island(edit self, edit rng: Rng, route: [Node]) {
  taken = route + all_nodes().filter(node => @lines[node.y][node.x] == '#')
  middles = all_nodes().filter(node => {
    16 <= node.x <= 56 and 5 <= node.y <= rows - 5 and is_away_from(taken, node, 4)
  })

  if middles.is_empty() { return }
  middle = middles[rng.below(middles.size)]
  (radius, lean) = (pick(edit rng, 1, 5), pick(edit rng, -2, 2))
  @add_land(route, node => {
    down = node.y - middle.y
    across = node.x - middle.x + lean * down
    across * across + 10 * down * down <= radius * radius
  })
}

// A word that starts and ends at the ice's edge needs no ring, so each edge gets its spots first.
fn Sketch.add_spots(edit self, edit rng: Rng) {
  bare = @chart()
  var places = all_nodes().filter(node => has_room_for_spot(bare, node))
  rng.shuffle(edit places)
  edges = places.filter(node => node.cells().any(cell => bare.sheet.ground[cell] == :water))

  var spots = List<Node>()
  spread(edit spots, edges.filter(node => node.x < columns / 2), up_to: 3)
  spread(edit spots, edges.filter(node => node.x > columns / 2), up_to: 6)
  spread(edit spots, places, up_to: pick(edit rng, 23, 28))

  var letters = common_letters.bytes + rng.sample(spare_letters.bytes, 28 - common_letters.size)
  letters.truncate(spots.size)
  rng.shuffle(edit letters)
  for i, spot in spots { @lines[spot.y][spot.x] = letters[i] }
}

// A spot mustn't hide a dot of the route, lie on rock or hang over the canvas's edge.
fn has_room_for_spot(bare: Chart, node: Node) -> Bool {
  2 <= node.y <= rows - 2
    and bare.sheet.has_ice_at(node)
    and node.cells().all(cell => bare.sheet.ground[cell] != :land)
    and is_away_from(bare.route, node, 2)
}

fn spread(edit spots: List<Node>, places: [Node], up_to: Int) {
  for place in places {
    if spots.size < up_to and spots.all(spot => are_apart(spot, place)) { spots.push(place) }
  }
}

// This is about three and a half steps as the crow flies, which keeps two spots apart on a phone.
fn are_apart(a: Node, b: Node) -> Bool { (a.x - b.x).pow(2) + 3 * (a.y - b.y).pow(2) >= 48 }

fn Sketch.chart(self) -> Chart {
  drawing = @lines.map(line => line.utf8_lossy()).join("\n")
  chart.parse(drawing) else panic("every route starts in open water")
}
