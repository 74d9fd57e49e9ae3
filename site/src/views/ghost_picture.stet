// The ghost of the best attempt, with its own bolt.
import ../rules/ghost { Ghost }
import ./bolt_picture { BoltPicture }
import ./hand_picture { HandPicture }

pub view GhostPicture(ghost: Ghost) {
  <g class="ghostly">
    <HandPicture hand={ghost.crawler.hand} down={ghost.down} is_flat={false} is_torn={true}>
      for bolt in ghost.crawler.bolts key bolt.kind {
        if bolt.is_in_play() { <BoltPicture bolt={bolt}/> }
      }
    </HandPicture>
  </g>
}
