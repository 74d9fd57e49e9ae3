// The best trip, and the best attempt at each stretch, as the browser keeps them.
import storage
import ./rules/attempt { Attempt }
import ./rules/best_attempt { BestAttempt, best_from, text_of }
import ./rules/best_trip { BestTrip }
import ./rules/factory { Stretch }
import ./rules/track { Track }

live trip = storage.slot("record", BestTrip {})
pub live trip_ticks = @trip.value.best_ticks

pub fn add_trip(ticks: Int) { @trip.change(best => best.add(ticks)) }

// Each stretch's best has a key of its own, so that one that can't be read costs no other.
helper shelf(stretch: Stretch) {
  live slot = storage.slot(
    "best/{stretch.name}",
    BestAttempt {},
    from_text: text => best_from(stretch, text),
    to_text: best => text_of(stretch, best),
  )

  pub live track = @slot.value.track

  pub fn add(attempt: Attempt) -> Bool { @slot.change(best => best.add(attempt)) }
}

// A helper needs a `live` line of its own, and can't be put in a list or returned. So the stretches
// are listed here, and again in each function below, where `match` notices one that's left out.
live bench = shelf(:bench)
live parts = shelf(:parts)
live crates = shelf(:crates)
live conveyor = shelf(:conveyor)
live spill = shelf(:spill)
live presses = shelf(:presses)
live home = shelf(:home)

pub fn track_of(stretch: Stretch) -> Track? {
  match stretch {
    :bench => @bench.track
    :parts => @parts.track
    :crates => @crates.track
    :conveyor => @conveyor.track
    :spill => @spill.track
    :presses => @presses.track
    :home => @home.track
  }
}

// Returns whether the attempt is its stretch's new best.
pub fn add_attempt(attempt: Attempt) -> Bool {
  match attempt.stretch {
    :bench => @bench.add(attempt)
    :parts => @parts.add(attempt)
    :crates => @crates.add(attempt)
    :conveyor => @conveyor.add(attempt)
    :spill => @spill.add(attempt)
    :presses => @presses.add(attempt)
    :home => @home.add(attempt)
  }
}
