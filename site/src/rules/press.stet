// The stamping presses, which flatten a hand that's under them as they come down.
import ./factory { Stretch }
import ./hand { Hand }
import ./palm { Pad, pad_radius }
import ./pinch { tip_radius }
import ./vector { Vector }

pub const half_width = 60.0
pub const full_height = 190.0

// A press's round, in ticks: it waits, warns, slams down, rests there and rises again.
const warns_at = 520
const slams_at = 720
const lands_at = 760
const rises_at = 790
const round_ticks = 900

// The anvil is the point on the floor that it strikes.
pub data Press { anvil: Vector, head_start: Int }

// Each strikes a little after the one before, so a hand that keeps up a good pace can follow them.
pub const presses: List<Press> = [
  Press { anvil: Stretch.presses.point(480.0), head_start: 600 },
  Press { anvil: Stretch.presses.point(980.0), head_start: 0 },
  Press { anvil: Stretch.presses.point(1480.0), head_start: 300 },
]

fn Press.moment(self, age: Int) -> Int { (age + @head_start) % round_ticks }

pub fn Press.is_warning(self, age: Int) -> Bool { warns_at <= @moment(age) < rises_at }
pub fn Press.lands(self, age: Int) -> Bool { @moment(age) == lands_at }
pub fn Press.has_landed(self, age: Int) -> Bool { lands_at <= @moment(age) < rises_at }

// How far its face is above the anvil.
pub fn Press.height(self, age: Int) -> F64 {
  moment = @moment(age)
  if moment < slams_at { return full_height }
  if moment < lands_at {
    return full_height * (1.0 - share(moment, slams_at, lands_at).powi(2))
  }

  full_height * share(moment, rises_at, round_ticks).sqrt()
}

fn share(moment: Int, from: Int, to: Int) -> F64 { F64(max(0, moment - from)) / F64(to - from) }

pub fn Press.flattens(self, hand: Hand, age: Int) -> Bool {
  if not slams_at <= @moment(age) <= lands_at { return false }
  Pad.all.any(pad => @strikes(hand.palm.pad(pad), pad_radius, age))
    or hand.digits.any(digit => @strikes(digit.tip, tip_radius, age))
}

fn Press.strikes(self, center: Vector, radius: F64, age: Int) -> Bool {
  (center.x - @anvil.x).abs() < half_width + radius and @anvil.y - @height(age) > center.y
}
