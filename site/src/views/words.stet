import ../rules/palm { ticks_a_second }

// A time as a stopwatch shows it, in minutes, seconds and whole tenths.
pub fn clock(ticks: Int) -> Text {
  tenths = ticks * 10 / ticks_a_second
  "{tenths / 600}:{(tenths / 10 % 60).zero_pad(2)}.{tenths % 10}"
}

expect [0, 23, 24, 14_399, 14_400, 180_120].map(clock)
  == ["0:00.0", "0:00.0", "0:00.1", "0:59.9", "1:00.0", "12:30.5"]
