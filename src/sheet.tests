fn square(x: Offset, y: Offset, side: Length) -> Rect { Rect { x, y, width: side, height: side } }

test "a reservation stays on the sheet, and a kerf away from holes and other parts" {
  var sheet = Sheet(100, 50, 2, [square(0, 0, 10)])
  expect not sheet.reserve(square(11, 0, 10))
  expect sheet.reserve(square(12, 0, 10))
  expect not sheet.reserve(square(12, 11, 10))
  expect not sheet.reserve(square(91, 40, 10))
  expect not sheet.reserve(square(90, 41, 10))
  expect sheet.reserve(square(90, 40, 10))
}

test "a released area can be used again, but a burned one can't" {
  var sheet = Sheet(100, 50, 0, [])
  spot = square(5, 5, 10)
  expect not sheet.burn(spot)
  expect sheet.reserve(spot) and sheet.release(spot) and sheet.is_untouched()
  expect sheet.reserve(spot) and sheet.burn(spot)
  expect not sheet.burn(spot) and not sheet.release(spot) and not sheet.reserve(spot)
}
