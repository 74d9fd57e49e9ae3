// A piano roll, with a row for each finger and a bar for each time that its key was held.
import ../rules/finger { Finger }
import ../rules/gait { Gait }
import ../rules/palm { ticks_a_second }
import ../rules/track { Note }

// A long roll scrolls sideways, so that its bars don't get too thin to see.
const least_pixels_a_second = 12

// It shows the ticks from `start` up to `end`, and has a faint line at each second.
pub view Roll(notes: [Note], start: Int, end: Int, label: Str, playhead: Int? = none) {
  live ticks = max(1, end - start)
  live seconds = List.filled_by(
    @ticks / ticks_a_second + 1,
    i => (start.ceil_div(ticks_a_second) + i) * ticks_a_second,
  )

  <div class="roll">
    <div class="caps" aria-hidden="true">
      for finger in Finger.all { <span class={finger.name}>{finger.cap}</span> }
    </div>
    <div class="paper">
      <svg
        viewBox="{start} 0 {@ticks} 50"
        preserveAspectRatio="none"
        role="img"
        aria-label={label}
        style.min-width="{@ticks * least_pixels_a_second / ticks_a_second}px"
      >
        <path class="seconds" d={@seconds.map(x => "M {x} 0 V 50").join(" ")}/>
        for note in notes key (note.finger, note.start) {
          <rect
            class={note.finger.name}
            class.grasping={note.is_grasping}
            x={note.start}
            y={Int(note.finger) * 10 + if note.is_grasping { 3 } else { 1 }}
            width={note.end - note.start}
            height={if note.is_grasping { 4 } else { 8 }}
          />
        }
        if playhead is some(x) { <path class="playhead" d="M {x} 0 V 50"/> }
      </svg>
    </div>
  </div>
}

// A gait's name, and one round of its keys.
pub view GaitLabel(gait: Gait) {
  <span class="gait">
    <b>"{gait.name()} "</b>
    for i, beat in gait.beats key i {
      if i > 0 { <span class="then">" › "</span> }
      <span class="beat">
        for finger in beat { <span class={finger.name}>{finger.cap}</span> }
      </span>
    }
  </span>
}
