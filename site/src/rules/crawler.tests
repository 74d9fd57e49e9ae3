import ./ground { Run }
import ./pinch { Kind }
import ./player { chord, chord_at }
import ./vector { xy }

const floor = Ground.traced(xy(-3000.0, 0.0), [Run { across: 9000.0 }])
const chutes = [xy(600.0, 0.0)]

// The first bolt is the one under test, and the other two are out of the way.
fn beside(kind: Kind, x: F64 = 40.0) -> Crawler {
  spare = Bolt.lying_at(:small, xy(-2000.0, 0.0))
  Crawler(Hand(xy(0.0, 0.0)), [Bolt.lying_at(kind, xy(x, 0.0)), spare, spare])
}

fn Crawler.play(edit self, pattern: Str, ticks: Int = 120) {
  for now in 0..ticks { @advance(chord_at(now, pattern, 60), floor, chutes) }
}

test "the thumb and enough fingers pick a bolt up, from anywhere in reach" (down: Fingers) {
  kind = each(Kind.all)
  var crawler = beside(kind, each(-40.0, 95.0))
  for _ in 0..60 { crawler.advance(down, floor, chutes) }
  expect (crawler.bolts[0].place == :held) == (down.thumb and down.count() > kind.fingers_needed)
}

test "a bolt that's out of reach stays where it is" {
  var crawler = beside(:small, 200.0)
  crawler.play("_F")
  expect crawler.bolts[0].place == :loose and crawler.bolts[0].position.x == 200.0
}

test "a pinch takes no bolt from behind the thumb, past the fingers, or far above or below" {
  offset = each(xy(-60.0, 0.0), xy(115.0, 0.0), xy(40.0, -50.0), xy(40.0, 80.0))
  hand = Hand(xy(0.0, -200.0))
  var crawler = Crawler(hand, [Bolt { kind: :small, position: hand.palm.position + offset }; 3])
  crawler.play("_F", 1)
  expect crawler.grasping.count() == 0
}

test "a held bolt goes along with the hand, on the legs that are left" {
  var crawler = beside(:small)
  crawler.play("_F")
  crawler.play("_FA _FSD", 360)
  expect crawler.grasping == chord("_F") and crawler.bolts[0].place == :held
  expect crawler.bolts[0].position.x > 200.0
}

test "with every finger on the bolt, the hand can't walk" {
  var crawler = beside(:small)
  crawler.play("_ASDF", 600)
  expect crawler.bolts[0].place == :held and crawler.hand.palm.position.x.abs() < 0.5
}

test "letting go of either side drops the bolt at once" {
  var crawler = beside(:medium)
  crawler.play("_DF")
  crawler.play(each("DF", "_", "_D", "_AS"), 1)
  expect crawler.bolts[0].place == :loose
}

test "a spare finger can leave the pinch, and is then a leg" {
  var crawler = beside(:small)
  crawler.play("_DF")
  crawler.play("_D _DF", 480)
  expect crawler.grasping == chord("_D") and crawler.hand.palm.position.x > 80.0
}

test "a chute takes a bolt only once it has been let go" {
  var crawler = beside(:small)
  crawler.play("_F")
  while crawler.bolts[0].position.x < 520.0 { crawler.play("_FA _FS") }
  expect crawler.bolts[0].place == :held
  crawler.play("-")
  expect crawler.bolts[0].place == :delivered
  crawler.play("_F")
  expect crawler.bolts[0].place == :delivered and crawler.grasping.count() == 0
}

test "a chute takes a bolt from its grating, and not from beside it or from the air" {
  (across, is_taken) = each((-96.0, false), (-94.0, true), (94.0, true), (96.0, false))
  var crawler = Crawler(Hand(xy(0.0, 0.0)), [Bolt.lying_at(:small, xy(600.0 + across, -30.0)); 3])
  while crawler.bolts[0].position.y < -14.0 {
    expect crawler.bolts[0].place == :loose
    crawler.play("-", 1)
  }

  crawler.play("-")
  expect (crawler.bolts[0].place == :delivered) == is_taken
}

test "a hand that crawls over a bolt without pinching it leaves it where it lies" {
  var crawler = beside(:small)
  crawler.play(each("AS DF", "ASDF -"), 600)
  expect crawler.hand.palm.position.x > 200.0 and crawler.bolts[0].position.x == 40.0
}
