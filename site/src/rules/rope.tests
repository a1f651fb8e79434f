test "a position wraps round the loop, in both directions" {
  expect reeled(950, 30) == 20
  expect reeled(10, -30) == 940
  expect reeled(123, 5 * length) == 123
}

test "the shortest way may go round either pulley" {
  expect shortest_way(200, 60) == -140
  expect shortest_way(900, 60) == 120
  expect shortest_way(500, 60) == -440
}

test "the back strand runs the other way" {
  expect across(100) == 100 and across(reeled(100, 30)) == 130
  expect across(860) == 100 and across(reeled(860, 30)) == 70
}

test "a cloth bunches up at a pulley" {
  expect covered(200, 100) == Stretch { left: 150, right: 250 }
  expect covered(0, 100) == Stretch { left: 0, right: 50 }
  expect covered(490, 100) == Stretch { left: 420, right: 480 }
}
