// The rhythm that was played in each stretch.
import ./factory { Stretch }
import ./finger { Fingers }
import ./track { Track }

// A pull counts where it began, though it may go on into another stretch's track.
pub data Chart { track: Track = Track(), pulls: Int = 0 }

// `pulling` has the fingers that were down as legs in the latest tick, whichever chart has that.
pub type Charts { by_stretch: Map<Stretch, Chart>, pulling: Fingers }

pub fn Charts.new() -> Charts { Charts { by_stretch: Map(), pulling: Fingers {} } }

pub fn Charts.get(self, stretch: Stretch) -> Chart { @by_stretch.get(stretch) else Chart {} }

pub fn Charts.ticks(self) -> Int {
  Stretch.all.sum(stretch => @by_stretch.get(stretch)?.track.ticks else 0)
}

pub fn Charts.add_tick(edit self, stretch: Stretch, down: Fingers, grasping: Fingers) {
  // The thumb only backs up.
  pulling = Fingers { ..down.without(grasping), thumb: false }
  edit chart = @by_stretch.get_or_insert(stretch, Chart {})
  chart.track.add_tick(down, grasping)
  chart.pulls += pulling.without(@pulling).count()
  @pulling = pulling
}
