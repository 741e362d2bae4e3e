test "a push takes the loose snow first, and digs into the packed snow for the rest" {
  var snow = Snow.new(3, 10)
  snow.push(0, 1, 5)
  expect snow.cells[0] == Cell { loose: 0, packed: 8 }
  expect snow.cells[1] == Cell { loose: 8, packed: 10 }
}

test "a push from bare ground moves nothing" {
  var snow = Snow.new(1, 1)
  snow.push(0, 1, 9)
  snow.push(0, 2, 9)
  expect snow.cells[..3].map(cell => cell.units()) == [0, 4, 2]
}

test "runners and boots undo each other's work" {
  var snow = Snow.new(0, 10)
  snow.polish(7, 500)
  snow.roughen(7, 200)
  expect (snow.cells[7].polish, snow.cells[7].tread) == (300, 200)

  snow.polish(7, 900)
  expect (snow.cells[7].polish, snow.cells[7].tread) == (1000, 0)

  snow.fade(7, 250)
  expect snow.cells[7].polish == 750
}

test "a bump goes where its packed snow is pushed, and not where the powder on top of it is" {
  var snow = Snow.new(0, 10)
  for _ in 0..4 { snow.heap(0, 1) }
  snow.pack(1, 4)
  snow.fall(1)
  snow.push(1, 2, 1)
  expect snow.cells[..3].map(cell => cell.heaped) == [0, 4, 0]

  snow.push(1, 2, 3)
  expect snow.cells[..3].map(cell => cell.heaped) == [0, 1, 3]

  // Shoveling from one bump to another counts the unit just once.
  snow.heap(1, 2)
  expect snow.cells[..3].map(cell => cell.heaped) == [0, 0, 4] and snow.heaped == 4
}

test "a bump's snow that has landed loose on bare ground is still its snow when it's pushed on" {
  var snow = Snow.new(0, 10)
  for _ in 0..10 { snow.heap(0, 1) }
  snow.pack(1, 10)

  // Cell 0 has been dug to the ground. One sled knocks some of the bump in, and the next plows it.
  snow.push(1, 0, 3)
  snow.push(0, 2, 2)
  expect snow.cells[0] == Cell { loose: 1, packed: 0, heaped: 1 }
  expect snow.cells[..3].map(cell => cell.heaped) == [1, 7, 2]
}
