// A floor, a step up of 40, and an oily ramp.
const stairs = Ground.traced(xy(0.0, 0.0), [
  Run { across: 100.0 },
  Run { rise: 40.0 },
  Run { across: 100.0, rise: 20.0, surface: :oil },
])

test "the level follows floors, steps and ramps" {
  expect [50.0, 100.0, 150.0].map(x => stairs.level_at(x) else 1.0) == [0.0, -40.0, -50.0]
  expect stairs.level_at(-1.0) is none and stairs.level_at(200.0) is none
}

test "a ball meets the nearest edge, and only once it's within its radius" {
  expect stairs.contact(xy(50.0, -8.0), 8.0) is none
  expect stairs.contact(xy(95.0, -7.0), 8.0)
    == Contact { normal: xy(-1.0, 0.0), depth: 3.0, surface: :steel }
}

test "a ball that's jammed in a corner comes out of both its sides" {
  expect stairs.expel(xy(95.0, -7.0), 8.0) == xy(92.0, -8.0)
}

test "a buried ball comes out on top" { expect stairs.expel(xy(50.0, 3.0), 8.0) == xy(50.0, -8.0) }

test "the ground around a place has the edges that reach into it" {
  expect stairs.around(20.0, 50.0).edges == stairs.edges[..1]
  expect stairs.around(60.0, 50.0) == stairs
}
