// The computer's turn, acted out so that it can be followed.
import ./computer { choose_shot }
import ./motion { animate, ease_out }
import ./play
import ./seeds { Seeds }
import ./shot { Lane, Shot, nearest_lane }

pub var lane: Lane = 0
pub var shot: Shot? = none

task take_turn {
  run while play.is_computers_shot
  restart on play.game  // A swapped table needs a plan of its own.

  side = play.shooter else panic("the computer is to shoot")
  level = play.series.computer else panic("the match has a computer")
  @lane = 0
  @shot = none
  await sleep(300ms)

  chosen = choose_shot(play.game, side, level, play.series.surface, Seeds.next())
  await animate(0.5, time => { @lane = nearest_lane(F64(chosen.lane) * ease_out(time)) })
  await animate(0.7, time => {
    @shot = Shot.nearest(chosen.lane, chosen.travel() * ease_out(time))
  })

  play.shoot(chosen)
}
