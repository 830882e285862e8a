// The picture of the courtyard.
import ../play
import ./drawing { Frame }
import ./ground { Ground }
import ./marks { DeadEnds, Forecast, HeldTile }
import ./pieces { Fountain }

pub view Board() {
  live view_box = Frame.around(play.courtyard.rooms).view_box()

  <div class="board" id="board">
    // What moves has a layer of its own, so that hundreds of tiles needn't be painted again.
    <svg viewBox={@view_box} aria-hidden="true">
      <Ground rooms={play.courtyard.rooms} tiles={play.game.paving.tiles}/>
    </svg>
    <svg viewBox={@view_box} aria-hidden="true">
      <Forecast/>
      for at, fountain in play.game.fountains key at {
        <Fountain place={fountain.place} is_flowing={fountain.reached_at is not none}/>
      }
      <HeldTile/>
      <DeadEnds/>
    </svg>
  </div>
}
