// What's on the table: a replay while one is open, and otherwise the game in play.
import ./marks { Marks, mark_tokens }
import ./play
import ./playback

pub live game = playback.replay?.game else play.game
pub live phase = playback.phase else play.phase
pub live game_number = playback.game_number else play.series.game_number()

// How long ago the pegs were fixed, if they have been.
pub live seconds_fixed: F64? = match @phase {
  :aiming | :sliding(_, _) => none
  :snapping(seconds) => seconds
  else => F64.infinity()
}

pub live bodies = @phase.bodies(@game)
pub live bands = @phase.bands(@game)
pub live counted = @phase.counted(@game)
pub live winner = @phase.winner(@game)

pub live is_at_rest = @phase is :aiming | :finished

// These are in the tokens' order. There are none while the pegs or the bands are moving.
pub live marks: List<Marks> = if @is_at_rest { mark_tokens(@bands, @game.tokens) } else { [] }

// The running score of a game's last slide would end on the result, before the count had begun.
pub live is_score_withheld =
  @phase is :sliding(_, _) and @game.turn() is none and not playback.is_open
