test "a turn that lasts one tick shows in its column" {
  blip = each(Notch(0), Notch(7))
  var notches = List.filled(480, Notch(6))
  notches[255] = blip
  expect by_column(notches)[24..27] == [6, blip, 6]
}

test "a quick turn and back shows, even just after another" {
  var notches = List.filled(480, Notch(4))
  notches[103..108].copy_from([5, 6, 6, 6, 5])
  notches[112..119].copy_from([5, 6, 7, 7, 7, 6, 5])
  expect by_column(notches)[9..13] == [4, 6, 7, 4]
}
