import ../rules/bolt { Bolt }
import ../rules/pinch { Kind }
import ./depth { bolt_lane, in_lane, placed }

// A bolt that stands on its head, drawn about the point by which it's pinched.
pub view BoltShape(kind: Kind) {
  <g class="shape" transform="scale({kind.radius / 10.0})">
    <path class="brass" d="M -5 0 V -20 l 2 -3 h 6 l 2 3 V 0 Z"/>
    <path class="lines" d="M -5 -16 l 10 -2 M -5 -11.5 l 10 -2 M -5 -7 l 10 -2"/>
    <path class="brass" d="M -11 -1 l 2 -2 h 18 l 2 2 v 9 l -2 2 h -18 l -2 -2 Z"/>
    <path class="lines" d="M -4.5 -3 v 13 M 4.5 -3 v 13"/>
  </g>
}

pub view BoltPicture(bolt: Bolt) {
  <g class="bolt {bolt.place.name}" transform={placed(in_lane(bolt.position, bolt_lane))}>
    if bolt.place == :loose { <circle class="glow" cy="-6" r={bolt.kind.radius * 3.0}/> }
    <BoltShape kind={bolt.kind}/>
  </g>
}
