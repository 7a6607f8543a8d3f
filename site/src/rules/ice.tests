import ./helpers { at, channel, seams_through, water_in }

// A triangle whose sides are four seams long, and so has sixteen cells.
fn triangle() -> List<Seam> {
  seams_through([at(20, 8), at(24, 12), at(16, 12), at(20, 8)])
}

test "a slab stays until the last seam round it is cracked, whichever that is" {
  for last in triangle() {
    var sheet = Sheet(channel())
    sheet.crack(triangle().filter(seam => seam != last))
    expect water_in(sheet) == 0
    sheet.crack([last])
    expect water_in(sheet) == 16
    expect sheet.is_clear_at(at(20, 10)) and not sheet.has_ice_at(at(20, 10))
    expect sheet.has_ice_at(at(20, 8)) and not sheet.is_clear_at(at(20, 8))
  }
}

test "a rock holds the slab that it's in" {
  var ground = channel()
  ground[at(20, 10).cells()[4]] = :land
  var sheet = Sheet(ground)
  sheet.crack(triangle())
  expect water_in(sheet) == 0
}

test "one shore is enough to hold the ice" {
  var sheet = Sheet(channel())
  sheet.crack(seams_through([at(21, 1), at(21, 21)]))
  sheet.crack(seams_through([at(41, 1), at(41, 21)]))
  sheet.crack(seams_through([at(21, 1), at(41, 1)]))
  expect water_in(sheet) == 0
  sheet.crack(seams_through([at(21, 21), at(41, 21)]))
  expect water_in(sheet) == 20 * 20
}

test "a pool's edge does the work of a crack" {
  var sheet = Sheet(channel())
  sheet.crack(triangle())
  sheet.crack(seams_through([at(20, 8), at(28, 8), at(24, 12)]))
  expect water_in(sheet) == 32
}

test "slabs that touch only at a corner don't hold each other" {
  var sheet = Sheet(channel())
  sheet.crack(seams_through([at(20, 8), at(22, 10), at(18, 10), at(22, 6), at(18, 6), at(20, 8)]))
  expect water_in(sheet) == 8
}

test "only unbroken ice is left to crack" {
  var sheet = Sheet(channel())
  shore = seams_through([at(21, 1), at(23, 1)])[0]
  expect sheet.is_whole(shore) and triangle().all(seam => sheet.is_whole(seam))
  sheet.crack(triangle() + [shore])
  expect not sheet.is_whole(shore) and not triangle().any(seam => sheet.is_whole(seam))
  expect not sheet.is_whole(seams_through([at(20, 10), at(22, 10)])[0])
  expect not sheet.is_whole(seam_between(3, 4))
}

test "rock is no place to breathe" {
  var ground = channel()
  for cell in at(21, 1).cells()[3..] { ground[cell] = :water }
  expect not Sheet(ground).is_clear_at(at(21, 1))
}
