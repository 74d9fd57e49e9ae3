// A grating in the floor, and the glass tube that carries a bolt from there to the wrist.
import ../rules/bolt { Bolt }
import ../rules/crawler { chute_reach, is_above }
import ../rules/vector { Vector, xy }
import ../scene
import ./bolt_picture { BoltShape }
import ./depth { at_back, placed, strip }

const bars = List
  .filled_by(9, i => xy(F64(i - 4) * 19.0, 0.0))
  .map(point => "M {strip(point, point, -3.6, 4.0)}")
  .join(" ")

pub view Chute(point: Vector, bolts: [Bolt]) {
  <g transform={placed(point)}>
    <polygon class="mouth" points={strip(xy(-chute_reach, 0.0), xy(chute_reach, 0.0), -3.6, 4.0)}/>
    <path class="bars" d={bars}/>
  </g>
  <g transform={at_back(point)}>
    <rect class="glass" x="-24" y="-900" width="48" height="900"/>
    for bolt in bolts key bolt.kind {
      if bolt.place == :delivered and is_above(bolt, point) and not scene.already_sent.has(bolt) {
        <g class="rising"><BoltShape kind={bolt.kind}/></g>
      }
    }
    <path class="collar" d="M -44 0 l 16 -34 h 56 l 16 34 Z"/>
    // Nothing speaks of a bolt in an attempt that has none.
    if bolts.any(bolt => bolt.place != :absent) {
      <rect class="collar" x="-58" y="-140" width="116" height="30" rx="5"/>
      <text y="-124">"Bolt chute"</text>
    }
  </g>
}
