// The picture of the factory. Its middle is always in view, and a larger window shows more.
import ../play
import ../rules/game { Game }
import ../rules/palm { tick }
import ../rules/vector { Vector }
import ./bolt_picture { BoltPicture }
import ./depth { placed }
import ./floor_picture { Belts, FloorPicture }
import ./hand_picture { HandPicture }

pub view Stage(game: Game, camera: Vector) {
  <svg
    class="stage"
    viewBox="-310 -240 620 480"
    role="img"
    aria-label="The hand, in {game.stretch().title}"
  >
    <g transform={placed(-camera)}>
      <FloorPicture/>
      <Belts seconds={F64(game.age) * tick} camera_x={camera.x}/>
      <HandPicture hand={game.crawler.hand} down={play.down}>
        for bolt in game.crawler.bolts key bolt.kind {
          if bolt.place != :delivered { <BoltPicture bolt={bolt}/> }
        }
      </HandPicture>
    </g>
  </svg>
}
