// The hand, drawn from its far side to its near side.
import ../rules/digit { Digit, shape_of }
import ../rules/finger { Finger, Fingers }
import ../rules/hand { Hand }
import ../rules/palm { Palm }
import ../rules/vector { Vector }
import ./depth { bolt_lane, coordinates, in_lane, outline, placed }
import ./joints { bend }

table lanes_of(finger: Finger) -> (F64, F64) {
  :little => (3.0, 3.9)
  :ring   => (2.0, 2.4)
  :middle => (1.0, 0.9)
  :index  => (0.0, -0.6)
  :thumb  => (-0.3, -3.4)
}

fn joints_of(digit: Digit, palm: Palm) -> List<Vector> {
  shape = shape_of(digit.finger)
  (root_lane, walking_lane) = lanes_of(digit.finger)
  root = in_lane(palm.to_world(shape.root), root_lane)
  tip = in_lane(digit.tip, walking_lane + (bolt_lane - walking_lane) * digit.grasp)
  if digit.finger != :thumb {
    return bend(root, tip, [0.42, 0.33, 0.25].map(share => share * shape.length))
  }

  // The thumb points toward the viewer, so it looks shorter when it's open.
  length = (tip - root).length() + 9.0
  bend(root, tip, [length * 0.55, length * 0.45], way: -1.0)
}

// The children are drawn between the fingers and the thumb, which is where a bolt goes.
pub view HandPicture(hand: Hand, down: Fingers, is_flat: Bool, is_torn: Bool, children: view()) {
  <g
    class="hand"
    class.flat={is_flat}
    style.transform-origin="{hand.palm.position.x}px {hand.palm.position.y + 30.0}px"
  >
    for finger in [Finger.little, :ring, :middle, :index] {
      <g transform={placed(in_lane(hand.palm.position, lanes_of(finger).0), hand.palm.angle)}>
        <Plate is_nearest={finger == :index}/>
      </g>
      <FingerPicture digit={hand.digits[Int(finger)]} palm={hand.palm} is_down={down.has(finger)}/>
    }
    <g class="cuff-mount" transform={placed(in_lane(hand.palm.position, 1.0), hand.palm.angle)}>
      <Cuff is_torn={is_torn}/>
    </g>
    children()
    <FingerPicture digit={hand.digits[Int(Finger.thumb)]} palm={hand.palm} is_down={down.thumb}/>
  </g>
}

view Plate(is_nearest: Bool) {
  <path
    class="plate"
    d="M -52 20 H 8 Q 16 20 22 15 L 56 -12 A 18 18 0 0 0 44 -45 L -20 -34 L -58 -20 A 20 20 0 0 0 -52 20 Z"
  />
  if is_nearest {
    <path class="shade" d="M -66 9 Q -62 18 -52 18 H 8 Q 15 18 21 13 L 46 -7 L 12 7 Z"/>
    <path class="sole" d="M -8 19 H 8 Q 16 19 22 14"/>
    <path class="vents" d="M 0 -24 l 3 13 M 9 -26 l 3 13 M 18 -28 l 3 13"/>
  }
}

// The end that joins the wrist. Its wires hang out until it does.
view Cuff(is_torn: Bool) {
  <g transform="translate(-68 -6) rotate(8)">
    if is_torn {
      <path class="wire little" d="M -8 -10 q -16 -8 -24 2 t -12 6"/>
      <path class="wire middle" d="M -8 0 q -14 2 -20 12 t -14 6"/>
      <path class="wire index" d="M -8 10 q -8 2 -12 12"/>
      <path class="spark" d="M -44 -2 l -9 -7 m 9 7 l -11 2 m 11 -2 l -4 10"/>
    }
    <rect class="cuff" x="-12" y="-31" width="22" height="60" rx="8"/>
    <path class="holes" d="M -1 -18 v 0.1 M -1 -1 v 0.1 M -1 16 v 0.1"/>
  </g>
}

view FingerPicture(digit: Digit, palm: Palm, is_down: Bool) {
  live joints = joints_of(digit, palm)
  live tip = @joints[@joints.size - 1]

  <g class="finger {digit.finger.name}" class.down={is_down}>
    if digit.is_planted {
      <ellipse class="hold" cx={@tip.x} cy={@tip.y + 7.0} rx="17" ry="7"/>
    }
    <polyline class="edge" points={outline(@joints)}/>
    <polyline class="bone" points={outline(@joints)}/>
    <polyline class="pad" points={outline(@joints[@joints.size - 2..])}/>
    for i in 0..@joints.size - 1 {
      <circle class="joint" cx={@joints[i].x} cy={@joints[i].y} r={if i == 0 { 8 } else { 5 }}/>
    }
    if digit.finger != :thumb {
      <text transform="translate({coordinates(@tip.mix(@joints[2], 0.2))})">
        {digit.finger.cap}
      </text>
    }
  </g>
}
