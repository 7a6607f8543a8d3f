// How far along the route the whales can go. The calf can breathe at a node of the route that has
// open water all round it, and can swim only so many steps from one breath to the next.
import ./ice { Sheet }
import ./lattice { Node }

// Whether the calf can swim from the start to `to`, and always have air within `reach` steps ahead.
pub spec fn is_safe(sheet: Sheet, route: [Node], reach: Int, to: Int) -> Bool {
  0 <= to < route.size and sheet.is_clear_at(route[to]) and every here in 0..to {
    any next in here + 1..to + 1 { next <= here + reach and sheet.is_clear_at(route[next]) }
  }
}

// The furthest place on the route that the calf can get to.
pub fn furthest(sheet: Sheet, route: [Node], reach: Size) -> Size {
  require not route.is_empty() and sheet.is_clear_at(route[0])
  claim is_safe(sheet, route, reach, result)
  claim every further in result + 1..route.size { not is_safe(sheet, route, reach, further) }

  var place: Size = 0
  for next in 1..route.size {
    // The calf can get to `place`, and there has been no air within her reach since.
    invariant place < next and is_safe(sheet, route, reach, place)
    invariant every k in place + 1..next { k > place + reach or not sheet.is_clear_at(route[k]) }

    if next - place <= reach and sheet.is_clear_at(route[next]) { place = next }
  }

  place
}
