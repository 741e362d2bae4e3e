test "a push takes the loose snow first, and digs into the packed snow for the rest" {
  var snow = Snow.new(3, 10)
  snow.push(0, 1, 5)
  expect snow.cells[0] == Cell { loose: 0, packed: 8 }
  expect snow.cells[1] == Cell { loose: 8, packed: 10 }
}

test "a push from bare ground moves nothing" {
  var snow = Snow.new(1, 1)
  snow.push(0, 1, 9)
  snow.push(0, 2, 9)
  expect snow.cells[..3].map(cell => cell.units()) == [0, 4, 2]
}

test "runners and boots undo each other's work" {
  var snow = Snow.new(0, 10)
  snow.polish(7, 500)
  snow.roughen(7, 200)
  expect (snow.cells[7].polish, snow.cells[7].tread) == (300, 200)

  snow.polish(7, 900)
  expect (snow.cells[7].polish, snow.cells[7].tread) == (1000, 0)

  snow.fade(7, 250)
  expect snow.cells[7].polish == 750
}

test "a bump goes where its packed snow is pushed, and not where the powder on top of it is" {
  var snow = Snow.new(0, 10)
  for _ in 0..4 { snow.heap(0, 1) }
  snow.pack(1, 4)
  snow.fall(1)
  snow.push(1, 2, 1)
  expect snow.cells[..3].map(cell => cell.heaped) == [0, 4, 0]

  snow.push(1, 2, 3)
  expect snow.cells[..3].map(cell => cell.heaped) == [0, 1, 3]

  // Shoveling from one bump to another counts the unit just once.
  snow.heap(1, 2)
  expect snow.cells[..3].map(cell => cell.heaped) == [0, 0, 4] and snow.heaped == 4
}

test "a bump's snow that has landed loose on bare ground is still its snow when it's pushed on" {
  var snow = Snow.new(0, 10)
  for _ in 0..10 { snow.heap(0, 1) }
  snow.pack(1, 10)

  // Cell 0 has been dug to the ground. One sled knocks some of the bump in, and the next plows it.
  snow.push(1, 0, 3)
  snow.push(0, 2, 2)
  expect snow.cells[0] == Cell { loose: 1, packed: 0, heaped: 1 }
  expect snow.cells[..3].map(cell => cell.heaped) == [1, 7, 2]
}

test "raking a bump back into its trench leaves powder, except on a groove or a stairway" {
  var snow = Snow.new(12, 60)
  snow.polish(2, 500)
  snow.roughen(3, 500)
  for from in [0, 2, 3] {
    for _ in 0..20 { snow.heap(from, 1) }
  }

  snow.pack(1, 99)
  fills = [Fill { at: 0, units: 20 }, Fill { at: 2, units: 20 }, Fill { at: 3, units: 20 }]
  expect snow.rake([Cut { at: 1, heaped: 60, units: 60 }], fills, 0) == 0 and snow.heaped == 0
  expect snow.cells[..4] == [
    Cell { loose: 12, packed: 60 },
    Cell { loose: 12, packed: 60 },
    Cell { loose: 0, packed: 72, polish: 500 },
    Cell { loose: 0, packed: 72, tread: 500 },
  ]
}

test "what's raked off a drift is packed evenly on the whole hill, however many strokes it takes" {
  set_time_limit(2m)
  var snow = Snow.new(12, 60), turn = 777
  for _ in 0..cell_count * 3 { snow.fall(5) }

  strokes = each(1, 2, 128)
  for _ in 0..strokes {
    turn += snow.rake([Cut { at: 5, units: cell_count * 3 / strokes }], [], turn)
  }

  expect snow.cells.all(cell => cell == Cell { loose: 12, packed: 63 })
}

test "a hollow is filled from the whole hill, but never from a bump or from bare ground" {
  var snow = Snow.new(0, 1)
  snow.heap(0, 1)
  _ = snow.rake([], [Fill { at: 0, units: cell_count * 2 }], 0)
  expect snow.cells[..3].map(cell => (cell.units(), cell.heaped))
    == [(cell_count - 1, 0), (1, 1), (0, 0)]
}
