// Where the hand and the bolts are as a game begins.
import ./bolt { Bolt }
import ./crawler { Crawler }
import ./factory { Stretch, bolt_at_home, stretch_of }
import ./hand { Hand }
import ./pinch { Kind }

pub fn set_out_for_trip() -> Crawler {
  bolts = [bolt_at_home(:small), bolt_at_home(:medium), bolt_at_home(:large)]
  Crawler(Hand(Stretch.bench.start()), bolts)
}

// The hand and the bolts, as each attempt at a stretch finds them.
pub fn set_out_for(stretch: Stretch) -> Crawler {
  claim identical(result.hand, Hand(stretch.start()))
  claim every bolt in result.bolts {
    if stretch_of(bolt.kind) == stretch { identical(bolt, bolt_at_home(bolt.kind)) }
  }

  bolts = [bolt_for(stretch, :small), bolt_for(stretch, :medium), bolt_for(stretch, :large)]
  Crawler(Hand(stretch.start()), bolts)
}

fn bolt_for(stretch: Stretch, kind: Kind) -> Bolt {
  Bolt { ..bolt_at_home(kind), place: if stretch_of(kind) == stretch { :loose } else { :absent } }
}
