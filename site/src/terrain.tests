const pebble = Pebble.resting_at(300.0, 30.0)

const neighbor = Stick {
  owner: 2,
  from: Vector { x: 500.0, y: 200.0 },
  to: Vector { x: 520.0, y: 200.0 },
}

const obstacles = Obstacles { pebbles: [pebble], sticks: [neighbor] }

fn above(point: Vector, gap: F64) -> Vector { Vector { x: point.x, y: point.y - gap } }

expect obstacles.brace_for([], 1) is none

test "a point is braced by the soil only while it touches" {
  expect obstacles.brace_for([above(on_ground(100.0), 1.0)], 1) == some(Brace.soil)
  expect obstacles.brace_for([above(on_ground(100.0), 3.0)], 1) is none
}

test "a point is braced by a pebble only while it touches" {
  expect obstacles.brace_for([above(pebble.center, 31.0)], 1) == some(Brace.pebble)
  expect obstacles.brace_for([above(pebble.center, 33.0)], 1) is none
}

test "a lifted pebble braces what touches it from below, and nothing that hangs clear" {
  lifted = Obstacles { pebbles: [pebble.held_at(Vector { x: 300.0, y: 100.0 })] }
  expect lifted.brace_for([Vector { x: 300.0, y: 119.0 }], 1) == some(Brace.pebble)
  expect lifted.brace_for([Vector { x: 300.0, y: 120.0 }], 1) is none
  expect lifted.brace_for([Vector { x: 300.0, y: 145.0 }], 1) is none
  expect lifted.brace_for([Vector { x: 330.0, y: 115.0 }], 1) is none
}

test "a seed is braced by a neighbor, but never by itself" {
  middle = Vector { x: 510.0, y: 200.0 }
  expect obstacles.brace_for([above(middle, 7.0)], 1) == some(Brace.neighbor)
  expect obstacles.brace_for([above(middle, 9.0)], 1) is none
  expect obstacles.brace_for([above(middle, 7.0)], 2) is none
}

test "the firmest of several braces counts" {
  points = [on_ground(100.0), above(pebble.center, 30.0), neighbor.from]
  expect obstacles.brace_for(points, 1) == some(Brace.pebble)
  expect obstacles.brace_for([on_ground(100.0), neighbor.from], 1) == some(Brace.neighbor)
}

test "a point outside the picture or in the soil is brought back" {
  expect in_open_air(Vector { x: -50.0, y: -50.0 }) == Vector { x: 10.0, y: 10.0 }
  expect in_open_air(Vector { x: 600.0, y: 550.0 }) == on_ground(600.0)
}
