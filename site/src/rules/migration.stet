// How far along the route the whales can go. The calf can breathe at a node of the route that has
// open water all round it, and can swim only so many steps from one breath to the next.
import ./ice { Sheet }
import ./lattice { Node }

// Whether the calf can swim from `from` to `to`, and always have air within `reach` steps ahead.
pub spec fn is_safe(sheet: Sheet, route: [Node], reach: Int, from: Int, to: Int) -> Bool {
  0 <= from <= to < route.size and sheet.is_clear_at(route[to]) and every here in from..to {
    any next in here + 1..to + 1 { next <= here + reach and sheet.is_clear_at(route[next]) }
  }
}

// The furthest place on the route that the calf can get to.
pub fn furthest(sheet: Sheet, route: [Node], reach: Size, from: Size) -> Size {
  require from < route.size and sheet.is_clear_at(route[from])
  claim is_safe(sheet, route, reach, from, result)
  claim every further in result + 1..route.size { not is_safe(sheet, route, reach, from, further) }

  var place = from
  for next in from + 1..route.size {
    // The calf can get to `place`, and there has been no air within her reach since.
    invariant place < next and is_safe(sheet, route, reach, from, place)
    invariant every k in place + 1..next { k > place + reach or not sheet.is_clear_at(route[k]) }

    if next - place <= reach and sheet.is_clear_at(route[next]) { place = next }
  }

  place
}
