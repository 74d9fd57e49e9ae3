// The robot, who sits behind the last stretch with its elbow on the bench.
import ../rules/bolt { Bolt }
import ../rules/factory { dock }
import ../rules/finale { Finale }
import ../rules/vector { Vector, xy }
import ./depth { coordinates, in_lane, placed, strip }

const body = dock + xy(-400.0, -40.0)
const shoulder = body + xy(128.0, -70.0)
const elbow = dock + xy(-236.0, -52.0)
const waiting_wrist = elbow + xy(140.0, -78.0)

// The wrist, before it has begun to lift the hand.
fn wrist_of(maybe_finale: Finale?) -> Vector {
  finale = maybe_finale else return waiting_wrist
  waiting_wrist.mix(in_lane(finale.hand.palm.to_world(xy(-76.0, -7.0)), 1.0), finale.reach())
}

// A transform that swings the forearm and the hand up about the elbow, and waves them.
pub fn swing(maybe_finale: Finale?) -> Text {
  finale = maybe_finale else return "rotate(0)"
  degrees = finale.lift() * (-56.0 + 6.0 * (finale.seconds() * 3.0).sin())
  "rotate({degrees.to_fixed(1)} {coordinates(elbow)})"
}

pub view RobotBody(hand_at: Vector, is_happy: Bool) {
  live gaze = (hand_at - body + xy(0.0, 200.0)).with_length(9.0)

  <g class="robot" class.happy={is_happy} transform={placed(body)}>
    <rect class="steel" x="-28" y="-136" width="56" height="40"/>
    <rect class="steel" x="-164" y="-70" width="50" height="110" rx="10"/>
    <rect class="paint" x="-118" y="-112" width="236" height="150" rx="40"/>
    <circle class="enamel" cx="-128" cy="-70" r="36"/>
    <rect class="screen" x="-52" y="-84" width="104" height="52" rx="10"/>
    <path class="heart" d="M 0 -41 l -17 -17 a 9.5 9.5 0 0 1 17 -11 a 9.5 9.5 0 0 1 17 11 Z"/>
    <g class="head">
      <path class="aerial" d="M 0 -250 v -26"/>
      <circle class="beacon" cy="-282" r="10"/>
      <rect class="paint" x="-108" y="-214" width="216" height="54" rx="12"/>
      <rect class="enamel" x="-94" y="-254" width="188" height="130" rx="38"/>
      <rect class="screen" x="-74" y="-234" width="148" height="90" rx="26"/>
      if is_happy {
        <path
          class="face"
          d="M -50 -192 q 15 -24 30 0 M 20 -192 q 15 -24 30 0 M -18 -170 q 18 18 36 0"
        />
      } else {
        <g transform={placed(@gaze)}>
          <path class="face eyes" d="M -33 -203 v 8 M 33 -203 v 8"/>
          <path class="face" d="M -11 -164 q 11 -8 22 0"/>
        </g>
      }
    </g>
  </g>
}

// The wrist has a socket for each bolt on the list, which is filled once that's delivered.
pub view RobotArm(bolts: [Bolt], finale: Finale?) {
  live forearm = wrist_of(finale) - elbow

  <polygon class="dock" points={strip(dock - xy(60.0, 0.0), dock + xy(170.0, 0.0), -3.6, 4.0)}/>
  <path class="upper edge" d="M {coordinates(shoulder)} L {coordinates(elbow)}"/>
  <path class="upper" d="M {coordinates(shoulder)} L {coordinates(elbow)}"/>
  <circle class="enamel" cx={shoulder.x} cy={shoulder.y} r="36"/>
  <g transform="{swing(finale)} {placed(elbow, @forearm.angle())}">
    <rect class="steel" y="-16" width={@forearm.length()} height="32"/>
    <g transform="translate({@forearm.length()} 0)">
      <rect class="enamel" x="-136" y="-28" width="126" height="56" rx="14"/>
      <rect class="paint" x="-18" y="-32" width="18" height="64" rx="6"/>
      for i, bolt in bolts key i {
        <path
          class="socket"
          class.filled={bolt.place == :delivered}
          d="M {-110 + i * 29} 0 l 6 -10 h 12 l 6 10 l -6 10 h -12 Z"
        />
      }
      if finale?.is_attached() else false { <circle class="flash" r="90"/> }
    </g>
    <circle class="paint" r="30"/>
    <circle class="steel" r="11"/>
  </g>
}
