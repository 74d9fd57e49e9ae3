// The picture of the factory. Its middle is always in view, and a larger window shows more.
import ../ghost
import ../play
import ../rules/factory { chutes }
import ../rules/finale { Finale }
import ../rules/game { Game }
import ../rules/mat { mats }
import ../rules/palm { tick }
import ../rules/press { presses }
import ../rules/vector { Vector, xy }
import ./backdrop { Backdrop }
import ./bolt_picture { BoltPicture }
import ./chute_picture { Chute }
import ./depth { coordinates, placed }
import ./finish_line { FinishLine }
import ./floor_picture { Belts, FloorPicture }
import ./ghost_picture { GhostPicture }
import ./hand_picture { HandPicture }
import ./mat_picture { MatPicture }
import ./press_picture { Anvil, PressFront, PressSide }
import ./props { BackProps, CrateFronts }
import ./robot { RobotArm, RobotBody, swing }

// Every window shows at least this far from the camera, to either side, above and below.
pub const always_seen = xy(310.0, 240.0)

pub view Stage(game: Game, finale: Finale?, camera: Vector) {
  <svg
    class="stage"
    viewBox="{coordinates(-always_seen)} {coordinates(always_seen * 2.0)}"
    role="img"
    aria-label="The hand, in {game.stretch().title}"
  >
    <Backdrop camera={camera}/>
    <g transform={placed(-camera)}>
      <BackProps/>
      <RobotBody
        hand_at={game.crawler.hand.palm.position}
        is_happy={finale?.is_attached() else false}
      />
      <FloorPicture/>
      <CrateFronts/>
      if game.practiced is none {
        <g class="mats">
          for i, middle in mats key i { <MatPicture middle={middle}/> }
        </g>
      }
      for i, point in chutes key i { <Chute point={point} bolts={game.crawler.bolts}/> }
      <Belts seconds={F64(game.age) * tick} camera_x={camera.x}/>
      for i, press in presses key i {
        <Anvil press={press} age={game.age}/>
        <PressSide press={press} age={game.age}/>
      }
      <RobotArm bolts={game.crawler.bolts} finale={finale}/>
      if game.practiced is some(stretch) { <FinishLine stretch={stretch}/> }
      if ghost.shown is some(shown) { <GhostPicture ghost={shown}/> }
      <g class="player" transform={swing(finale)}>
        <HandPicture
          hand={finale?.hand else game.crawler.hand}
          down={play.down}
          is_flat={game.phase is :helpless(:flattened, _)}
          is_torn={not (finale?.is_attached() else false)}
        >
          for bolt in game.crawler.bolts key bolt.kind {
            if bolt.is_in_play() { <BoltPicture bolt={bolt}/> }
          }
        </HandPicture>
      </g>
      <g class="presses">
        for i, press in presses key i { <PressFront press={press} age={game.age}/> }
      </g>
    </g>
  </svg>
}
