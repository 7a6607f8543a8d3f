// These read the canvas back, a pixel at a time.
import test_tabs { BrowserTab, TestColor, css, wait }
import ../helpers { open_game, pixel_of, spell }
import ../rules/helpers as rules_helpers { at }
import ../rules/lattice { Node }
import ../rules/legs { Leg }
import ./vector { Vector }

with test_tabs

type Look = ice | water | rock | tinted | gold | orange | other

fn look_of(color: TestColor) -> Look {
  match (color.r, color.g, color.b) {
    (230.., 150..=190, ..=60) => :gold
    (220.., 60..=110, ..=80) => :orange
    (185.., 205.., 220..) => :ice
    (120..=175, 180..=215, 205..) => :tinted
    (..=70, 75..=150, 110..=175) => :water
    (45..=175, 50..=185, 60..=195) if color.b - color.r < 35 => :rock
    else => :other
  }
}

fn look_at(tab: BrowserTab, x: F64, y: F64) -> Look {
  (left, top) = pixel_of(tab, x, y)
  look_of(tab.color_at(css("canvas"), left, top))
}

// The page's own position of a point, for marks that are too small to find by `pixel_of`.
fn color_near(tab: BrowserTab, point: Vector) -> TestColor {
  box = tab.bounding_box(css("canvas"))
  camera = Camera { width: box.width, height: box.height, is_turned: box.height > box.width }
  pixel = camera.to_screen(point)
  tab.color_at(css("canvas"), pixel.x, pixel.y)
}

fn gold_dots(tab: BrowserTab) -> List<Int> {
  var found = List<Int>()
  for i, dot in shapes.route_points(Leg.anadyr.start().chart.route)[..20] {
    if look_of(color_near(tab, dot)) == :gold { found.push(i) }
  }

  found
}

// SEAS goes round (24.5, 9.7) on the first chart, and not round (18, 9).
test "a slab is tinted in the preview, stays while the crack runs, and leaves water" {
  tab = open_game()
  wait(600ms)
  expect look_at(tab, 24.5, 9.7) == :ice
  tab.type("Word", "seas")
  wait(400ms)
  expect (look_at(tab, 24.5, 9.7), look_at(tab, 18.0, 9.0)) == (:tinted, :ice)
  tab.press("enter")
  wait(400ms)
  expect look_at(tab, 25.0, 13.2) == :ice
  wait(6s)
  expect (look_at(tab, 24.5, 9.7), look_at(tab, 18.0, 9.0)) == (:water, :ice)
  tab.click("Undo")
  wait(3s)
  expect look_at(tab, 24.5, 9.7) == :ice
}

test "the preview lights the spots that the word would use, and not their twins" {
  tab = open_game()
  tab.type("Word", "sea")
  wait(600ms)
  lit = Leg.anadyr.start().chart.spots.filter(spot => {
    look_of(color_near(tab, shapes.position(spot.node) - Vector { x: 0.46 })) == :orange
  })

  expect lit.map(spot => (spot.node.x, spot.node.y)) == [(22, 8), (31, 11), (23, 15)]
}

fn preview(tab: BrowserTab, word: Str) {
  tab.type("Word", word)
  wait(400ms)
}

// The percentage of the crack between two spots that's in the preview's orange or white. Ice, water
// and old cracks are all bluer than those. It leaves out what the spots and the route may cover.
fn percent_marked(tab: BrowserTab, from: Node, to: Node) -> Int {
  charted = Leg.anadyr.start().chart
  covers =
    shapes.route_points(charted.route) + charted.spots.map(spot => shapes.position(spot.node))
  crack = shapes.crack_points(lattice.line(from, to))
  points = List
    .filled_by(5 * (crack.size - 1), i => vector.along(crack, F64(i) / 5.0))
    .filter(point => covers.all(cover => (cover - point).length() > 1.1))
  expect points.size >= 10
  100 * points.map(point => color_near(tab, point)).count(color => color.r >= color.b) / points.size
}

test "the preview draws what's paid for as a solid line, and only dots what's free" {
  set_time_limit(120s)
  tab = open_game(is_still: true)
  spell(tab, "sea")
  (s, e, a) = (at(22, 8), at(31, 11), at(23, 15))
  wait(400ms)
  expect percent_marked(tab, s, e) == 0 and percent_marked(tab, a, s) == 0
  preview(tab, "seas")
  expect percent_marked(tab, a, s) == 100
  expect 15 < percent_marked(tab, s, e) < 70
}

// Which pixels are light, in a square that's `half` a step each way from its middle.
fn glyph_at(tab: BrowserTab, middle: Vector, half: F64) -> List<Bool> {
  List.filled_by(36, i => {
    offset = Vector { x: F64(i % 6) - 2.5, y: F64(i / 6) - 2.5 } * (half / 2.5)
    color_near(tab, middle + offset).g > 170
  })
}

// The number on a spot's first or second badge, which are at about one and three o'clock.
fn number_on(tab: BrowserTab, spot: Node, visit: Int) -> List<Bool> {
  offset = if visit == 1 { Vector { x: 0.45, y: -0.57 } } else { Vector { x: 0.73, y: -0.04 } }
  glyph_at(tab, shapes.position(spot) + offset, 0.13)
}

// A test can't read a digit in whatever font the browser has, but it can tell whether two are
// alike.
test "a stop's number is its place in the word, whatever comes after it" {
  set_time_limit(120s)
  tab = open_game(is_still: true)
  s = at(22, 8)
  preview(tab, "s")
  one = number_on(tab, s, visit: 1)
  expect one.has(true) and one.has(false)
  preview(tab, "as")
  two = number_on(tab, s, visit: 1)
  expect two != one
  preview(tab, "ash")
  expect number_on(tab, s, visit: 1) == two
  preview(tab, "seas")
  four = number_on(tab, s, visit: 2)
  expect number_on(tab, s, visit: 1) == one
  preview(tab, "seals")
  expect number_on(tab, s, visit: 1) == one and number_on(tab, s, visit: 2) != four
}

test "a spot shows its own letter, lit or not, wherever it comes in the word" {
  set_time_limit(120s)
  tab = open_game(is_still: true)
  s = shapes.position(at(22, 8))
  wait(400ms)
  unlit = glyph_at(tab, s, 0.2)
  preview(tab, "sea")
  letter = glyph_at(tab, s, 0.2)
  expect letter.has(true) and letter.has(false)
  preview(tab, "ash")
  expect glyph_at(tab, s, 0.2) == letter

  // An unlit letter is dark on light, so it's the opposite, apart from pixels on its edge.
  expect List.filled_by(36, i => unlit[i] == letter[i]).count(is_alike => is_alike) <= 4
}

test "only a word that can be cracked is orange, and rings the dot that the whales would reach" {
  tab = open_game(is_still: true)
  dot = shapes.route_points(Leg.anadyr.start().chart.route)[9]
  rim = shapes.position(at(22, 8)) - Vector { x: 0.46 }
  for (word, can_crack, moves_them) in [
    ("seas", true, true), ("sea", true, false), ("saes", false, false),
  ] {
    preview(tab, word)
    ring = color_near(tab, dot - Vector { x: 0.45 })
    expect (look_of(color_near(tab, rim)) == :orange) == can_crack
    expect (ring.g > ring.r + 60 and ring.g > ring.b + 20) == moves_them
  }
}

test "the gold dots are the eight ahead of the calf" {
  tab = open_game()
  wait(600ms)
  expect gold_dots(tab) == [2, 3, 4, 5, 6, 7, 8, 9]
  spell(tab, "seas")
  wait(6s)
  expect gold_dots(tab) == [10, 11, 12, 13, 14, 15, 16, 17]
}

test "a weaker calf has fewer gold dots, and a pool beyond them shows its air" {
  set_time_limit(120s)
  tab = open_game(is_still: true)
  tab.click("Icy Cape, 0 stars")
  spell(tab, "pond")
  wait(400ms)
  var game = Leg.icy_cape.start()
  game.play("POND")
  var gold = List<Int>(), white = List<Int>(), in_pool = List<Int>()
  for i, dot in shapes.route_points(game.chart.route)[..32] {
    if i <= game.place { continue }
    color = color_near(tab, dot)
    if look_of(color) == :gold { gold.push(i) }
    if color.r == 255 and color.b == 255 { white.push(i) }
    if game.sheet.is_clear_at(game.chart.route[i]) { in_pool.push(i) }
  }

  expect gold == [3, 4, 5, 6, 7, 8]
  expect white == in_pool and not in_pool.is_empty()
}

// STAGE leaves ice on one side of the last gold dot, so the whales stay where they are.
test "a gold dot that has no air yet is seen to touch the ice" {
  tab = open_game(is_still: true)
  tab.click("Point Barrow, 0 stars")
  spell(tab, "stage")
  wait(400ms)
  dot = shapes.route_points(Leg.point_barrow.start().chart.route)[7]
  rim = List.filled_by(12, i => color_near(tab, dot + vector.heading(F64(i) * 0.52) * 0.3))
  expect look_of(color_near(tab, dot)) == :gold
  expect rim.any(color => color.r > 185 and color.b > 150)
}

test "the crack runs in the word's order, and its slab is seen to drift off" {
  tab = open_game()
  first = shapes.crack_points(lattice.line(at(22, 8), at(31, 11)))[4]
  last = shapes.crack_points(lattice.line(at(23, 15), at(22, 8)))[11]
  spell(tab, "seas")
  wait(1250ms)
  expect color_near(tab, first).r < 100 and color_near(tab, last).r > 185

  // The slab is loose by now, but hasn't yet gone far.
  wait(1400ms)
  expect look_at(tab, 24.5, 9.7) == :ice
}

test "the whole of an old crack is drawn, whichever way its seams lie" {
  tab = open_game(is_still: true)
  spell(tab, "dim")
  wait(400ms)
  crack = shapes.crack_points(lattice.line(at(56, 18), at(35, 17)))
  for point in crack[3..10] + crack[17..20] { expect color_near(tab, point).r < 100 }
}

test "ice, water and rock stay in their places as the window changes" {
  set_time_limit(120s)
  tab = open_game(is_still: true)
  for (width, height, pixel_ratio) in [(1280, 800, 1.0), (900, 800, 1.0), (390, 760, 2.0)] {
    tab.resize(width, height, pixel_ratio: pixel_ratio)
    wait(400ms)
    expect [look_at(tab, 25.0, 7.0), look_at(tab, 51.0, 17.0)] == [:ice, :ice]
    expect [look_at(tab, 8.0, 16.0), look_at(tab, 64.0, 16.0)] == [:water, :water]
    expect [look_at(tab, 38.0, 2.0), look_at(tab, 50.0, 21.0)] == [:rock, :rock]
  }
}

test "an old crack stays drawn, after a reload too" {
  tab = open_game()
  wait(600ms)
  trail = shapes.crack_points(lattice.line(Node { x: 22, y: 8 }, Node { x: 31, y: 11 }))
  expect color_near(tab, trail[6]).r > 185
  spell(tab, "sea")
  tab.reload()
  wait(600ms)
  expect color_near(tab, trail[6]).r < 100
}

test "with reduced motion, the pool and the whales are there at once" {
  // The page also has to notice a setting that changes while it's open.
  tab = open_game()
  tab.set_reduced_motion(true)
  wait(600ms)
  expect color_near(tab, Vector { x: 4.3, y: 10.0 }).b < 90
  spell(tab, "seas")
  wait(400ms)
  expect look_at(tab, 24.5, 9.7) == :water
  expect color_near(tab, Vector { x: 4.3, y: 10.0 }).b > 110
}

test "in mid-game, the canvas has ice and water where the rules do" {
  set_time_limit(120s)
  tab = open_game()
  tab.click("Icy Cape, 0 stars")
  var game = Leg.icy_cape.start()
  for word in ["BATH", "TILT", "POND", "DEAD"] {
    spell(tab, word)
    game.play(word)
  }

  wait(8s)
  marked = game.chart.route + game.spots().map(spot => spot.node)
  var looks = List<Look>()
  for y in 2..21 {
    for x in 2..71 by 3 {
      node = lattice.node_at(x, y) else continue
      if marked.any(mark => lattice.distance(mark, node) < 2) { continue }
      if lattice.distance(game.chart.route[game.place], node) < 5 { continue }
      is_unbroken = node.cells().all(cell => {
        game.sheet.ground[cell] == :ice
          and not game.sheet.cracked[2 * cell]
          and not game.sheet.cracked[2 * cell + 1]
      })

      if not is_unbroken and not game.sheet.is_clear_at(node) { continue }
      look = look_at(tab, F64(x), F64(y))
      expect (node, look) == (node, if is_unbroken { Look.ice } else { Look.water })
      looks.push(look)
    }
  }

  expect looks.count(look => look == :ice) > 20 and looks.count(look => look == :water) > 10
}

test "Undo stops the show, so a slab that's put back never drifts" {
  tab = open_game()
  spell(tab, "seas")
  tab.click("Undo")
  wait(1400ms)
  trail = shapes.crack_points(lattice.line(Node { x: 22, y: 8 }, Node { x: 31, y: 11 }))
  expect color_near(tab, trail[6]).r > 185
}

// The shores are at the canvas's sides when the chart is turned, and otherwise the sea is.
fn lies_upright(tab: BrowserTab) -> Bool {
  wait(400ms)
  box = tab.bounding_box(css("canvas"))
  look_of(tab.color_at(css("canvas"), box.width - 2.0, box.height * 0.35)) != :water
}

test "no message turns the chart, where the canvas is nearly square" {
  set_time_limit(120s)
  (width, height, is_upright) = each((360, 640, true), (320, 568, false), (320, 600, true))
  tab = open_game(window: (width, height), is_still: true)
  tab.click("St. Lawrence Island, 0 stars")
  expect lies_upright(tab) == is_upright
  for press in 1..=6 {
    tab.click("Hint")
    expect (press, lies_upright(tab)) == (press, is_upright)
  }
}
