// A floor, a step up of 40, and an oily ramp.
const stairs = Ground.traced(xy(0.0, 0.0), [
  Run { across: 100.0 },
  Run { rise: 40.0 },
  Run { across: 100.0, rise: 20.0, surface: :oil },
])

test "the level follows floors, steps and ramps" {
  expect [50.0, 100.0, 150.0].map(x => stairs.level_at(x) else 1.0) == [0.0, -40.0, -50.0]
  expect stairs.level_at(-1.0) is none and stairs.level_at(200.0) is none
}

test "a ball meets the nearest edge, and only once it's within its radius" {
  expect stairs.contact(xy(50.0, -8.0), 8.0) is none
  expect stairs.contact(xy(95.0, -7.0), 8.0)
    == Contact { normal: xy(-1.0, 0.0), depth: 3.0, surface: :steel }
}

test "a ball that's jammed in a corner comes out of both its sides" {
  expect stairs.expel(xy(95.0, -7.0), 8.0) == xy(92.0, -8.0)
}

test "a buried ball comes out on top" { expect stairs.expel(xy(50.0, 3.0), 8.0) == xy(50.0, -8.0) }

test "a buried ball comes out near where it was, however high the wall that it's in" (
  inside: u8,
  up: u8,
) {
  (height, way) = (each(14.0, 54.0, 900.0), each(1.0, -1.0))
  wall = Ground.traced(xy(-1000.0, if way > 0.0 { 0.0 } else { -height }), [
    Run { across: 1000.0 },
    Run { rise: way * height },
    Run { across: 1000.0 },
  ])

  // It's in the wall, or in the ground under that.
  center = xy(way * (F64(inside) + 1.0) / 6.0, 30.1 - (height + 30.0) * F64(up) / 256.0)
  free = wall.expel(center, 7.0)
  expect not wall.buries(free) and not wall.touches(free, 6.9)

  // It may go a little further than it has to, so that a tip that comes down by an edge hooks on.
  shortest = min(xy(center.x, max(0.0, center.y)).length(), height + center.y) + 7.0
  expect (free - center).length() <= shortest + 16.0
}

test "the ground around a place has the edges that reach into it" {
  expect stairs.around(20.0, 50.0).edges == stairs.edges[..1]
  expect stairs.around(60.0, 50.0) == stairs
}
