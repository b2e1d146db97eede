// Each player's score, and the pegs that they have yet to slide.
import ./game { pegs_each }
import ./play
import ./playback
import ./scene
import ./side { Side }
import ./words

pub view Scoreboard() {
  <section class="scoreboard" aria-label="Score">
    <Player side={:red}/>
    <small>
      match scene.phase {
        :sliding(_, _) if scene.is_score_withheld => "last shot"
        :aiming | :sliding(_, _) => "if it snapped now"
        :snapping(_) | :counting(_) => "adding up"
        :finished => "final score"
      }
    </small>
    <Player side={:blue}/>
  </section>
}

view Player(side: Side) {
  live in_hand = scene.game.pegs_in_hand(side)
  live score = if scene.is_score_withheld {
    "?"
  } else {
    words.points(scene.phase.score(scene.game, side))
  }

  live wins = play.scorecard.wins(side)

  <div class="player {side.name}" class.up={play.shooter == side or playback.shooter == side}>
    <div class="who">
      <b>{words.name(play.series, side)}</b>
      <span class="hand" role="img" aria-label="{@in_hand.with_noun("peg", "pegs")} left">
        for i in 0..pegs_each { <i class.spent={i >= @in_hand}></i> }
      </span>
    </div>
    if @wins > 0 and not playback.is_open {
      <span class="wins">{@wins.with_noun("win", "wins")}</span>
    }
    <strong class="score" key={@score}>{@score}</strong>
  </div>
}
