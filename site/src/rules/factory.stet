// The way back to the wrist, in seven stretches that each call for a different rhythm.
import ./bolt { Bolt }
import ./ground { Ground, Run }
import ./pinch { Kind }
import ./vector { Vector, xy }

pub table Stretch | title: Str {
  bench           | "The Workbench"
  parts           | "The Parts Bay"
  crates          | "The Crates"
  conveyor        | "The Conveyor"
  spill           | "The Oil Spill"
  presses         | "The Stamping Line"
  home            | "The Last Yard"
}

pub fn Stretch.number(self) -> Int { Int(self) + 1 }

fn flat(across: F64) -> Run { Run { across } }
fn step(rise: F64) -> Run { Run { rise } }
fn slide(across: F64, drop: F64) -> Run { Run { across, rise: -drop, surface: :rollers } }

// Each stretch begins and ends with level steel, so the hand can be set down anywhere up to its
// start.
fn Stretch.runs(self) -> List<Run> {
  match self {
    :bench => [
      flat(860.0),
      Run { across: 240.0, rise: 36.0 },
      flat(160.0),
      slide(320.0, 96.0),
      flat(140.0),
    ]
    :parts => [
      flat(560.0),
      Run { across: 240.0, rise: 30.0 },
      flat(100.0),
      Run { across: 240.0, rise: -30.0 },
      flat(420.0),
    ]
    :crates => [
      flat(360.0), step(32.0), flat(300.0), step(48.0), flat(300.0), step(54.0), flat(280.0),
      slide(400.0, 134.0), flat(140.0),
    ]
    :conveyor => [flat(560.0), Run { across: 560.0, surface: :belt }, flat(480.0)]
    :spill => [flat(320.0)] + slatted_ramp(13) + [flat(240.0), slide(560.0, 208.0), flat(200.0)]
    :presses => [flat(1800.0)]
    :home => [flat(1900.0)]
  }
}

// Nothing grips on oil, but a fingertip slides back into a slot and hooks there.
fn slatted_ramp(slats: Int) -> List<Run> {
  var runs = List<Run>()
  for _ in 0..slats {
    runs.push(Run { across: 32.0, rise: 10.0, surface: :oil })
    runs.push(Run { rise: -14.0, surface: :oil })
    runs.push(Run { across: 20.0, surface: :oil })
    runs.push(Run { rise: 20.0, surface: :oil })
  }

  runs
}

const wall_height = 900.0

// The first stretch begins at 0, and there's this much floor behind it.
pub const back_wall = -600.0

pub const floor = Ground.traced(
  xy(back_wall - 600.0, -wall_height),
  [flat(600.0), step(-wall_height), flat(-back_wall)]
    + Stretch.all.flat_map(stretch => stretch.runs())
    + [flat(500.0), step(wall_height), flat(600.0)],
)

const widths: List<F64> = Stretch.all.map(stretch => stretch.runs().sum(run => run.across))
const lefts: List<F64> = List.filled_by(widths.size + 1, i => widths[..i].sum())

pub fn Stretch.left(self) -> F64 { lefts[Int(self)] }
pub fn Stretch.right(self) -> F64 { lefts[Int(self) + 1] }

// The point on the ground that's this far into a stretch.
pub fn Stretch.point(self, across: F64) -> Vector {
  x = @left() + across
  xy(x, floor.level_at(x) else panic("that's outside the factory"))
}

pub fn Stretch.start(self) -> Vector { @point(130.0) }

pub fn stretch_at(x: F64) -> Stretch {
  Stretch.all.first_where(stretch => x < stretch.right()) else :home
}

pub table stretch_of(kind: Kind) -> Stretch {
  :small  => :parts
  :medium => :conveyor
  :large  => :home
}

pub fn bolt_at_home(kind: Kind) -> Bolt { Bolt.lying_at(kind, stretch_of(kind).point(400.0)) }

// Each chute leads to the wrist, and takes any bolt.
pub const chutes: List<Vector> = [
  Stretch.parts.point(1340.0), Stretch.conveyor.point(1390.0), Stretch.home.point(860.0),
]

// The chute in the stretch where a bolt is found.
pub fn chute_of(kind: Kind) -> Vector { chutes[Int(kind)] }

// The robot can reach a hand whose palm has come this far.
pub const dock = Stretch.home.point(1500.0)

// Where a practice attempt ends.
pub fn Stretch.line(self) -> F64 { min(@right(), dock.x) }
