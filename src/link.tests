test "a margin is the line less the bulge, the room and the height" {
  link = Link { hop: Hop { from: 0, to: 5000, frequency: 5.8 }, west: 40, east: 20 }
  expect (link.line(2500), link.hop.bulge(2500), link.hop.room(2500)) == (30_000, 368, 4825)
  expect link.obstacle(2500, 21).margin == 3.807
  expect link.obstacle(4000, 23.5).margin == -3.596
}

test "at an antenna's own spot, only the two heights count" (link: Link, height: Height) {
  expect link.obstacle(link.hop.from, height).margin == link.west - height
  expect link.obstacle(link.hop.to, height).margin == link.east - height
}

test "a length that's whole millimeters isn't rounded, and one that's just over is" {
  // 0.6 × √(0.3 × 200 × 200 / (0.3 × 400)) is 6.
  expect Hop { from: 0, to: 400, frequency: 0.3 }.room(200) == 6000
  expect Hop { from: 0, to: 400.001, frequency: 0.3 }.room(200) == 6001
  expect Hop { from: 0, to: 18_000, frequency: 1 }.bulge(1000) == 1000
  expect Hop { from: 0, to: 18_000.001, frequency: 1 }.bulge(1000) == 1001
}

test "the longest and the shortest links have exact margins" {
  longest = Link { hop: Hop { from: 0, to: 1_000_000, frequency: 0.1 }, west: 10_000, east: 10_000 }
  expect longest.obstacle(499_930, 0).margin == -5225.499

  shortest = Link { hop: Hop { from: 0, to: 0.002, frequency: 100 }, west: 0, east: 0.007 }
  expect shortest.obstacle(0.001, 0).margin == 0.001
}

test "the least margin is the worst, and then the westmost" {
  obstacle = Obstacle { spot: 20, height: 5, margin: 1 }
  expect obstacle.is_worse_than(Obstacle { spot: 10, height: 9, margin: 1.001 })
  expect obstacle.is_worse_than(Obstacle { spot: 20.001, height: 9, margin: 1 })
  expect not obstacle.is_worse_than(Obstacle { spot: 19.999, height: 0, margin: 1 })
}
