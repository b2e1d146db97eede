// The game that's in play, and how far the page has got in showing it.
import random

import ./computer { Level }
import ./keeping
import ./layout { print_tokens }
import ./motion { animate }
import ./phase { Phase }
import ./playback
import ./scorecard { Length }
import ./scoring { Token }
import ./seeds { Seeds }
import ./series { Series }
import ./shot { Shot }
import ./side { Side }
import ./slide_show { show_slide }
import ./snap
import ./sound
import ./surface { Surface }

pub var series = keeping.last_saved else Series(new_table(), Level.regular, :worn, :two)
pub var phase = Phase.resting(@series.game)

pub live game = @series.game

// The phase always belongs to this game. A slide is of its latest shot, and nothing snaps early.
tested claim match @phase {
  :aiming => @game.turn() is not none
  :sliding(slide, _) => @game.with_pegs_at(slide.bodies_at(1.0)) == @game
  else => @game.turn() is none
}

// Nobody plays during a replay, or on from a match that the tab has since got further with.
live can_play = keeping.standing == :current and not playback.is_open

// Whoever may shoot right now.
pub live shooter: Side? = if @phase is :aiming and @can_play { @game.turn() } else { none }

pub live is_computers_shot = @shooter is some(side) and @series.is_computer(side)
pub live person_to_shoot: Side? = if @is_computers_shot { none } else { @shooter }

pub live can_swap_table = @series.can_swap_table() and @can_play

// The scorecard follows this and not the phase, so that it isn't worked out again at each frame.
live is_counted = @phase is :finished
pub live scorecard = @series.scorecard(@is_counted)
pub live finished_games = @series.finished_games(@is_counted)
pub live victory = @series.victory(@is_counted)

task save {
  run while keeping.standing == :current
  restart on @series

  keeping.save(@series)
}

task follow_visits { keeping.follow_visits(take_up) }

fn take_up(take other: Series) {
  shoot.stop()
  playback.close()
  @series = other
  @phase = Phase.resting(@series.game)
}

pub fn new_table() -> List<Token> { print_tokens(Seeds.next()) }

pub fn start_series(computer: Level?, surface: Surface, length: Length) {
  keeping.start_afresh()
  take_up(Series(new_table(), computer, surface, length))
}

pub fn rematch() {
  start_series(@series.computer, @series.surface, @series.length)
}

pub fn next_game(tokens: List<Token>) {
  if @can_play and @is_counted and @series.next_game(tokens) { @phase = :aiming }
}

pub fn swap_table() {
  if @can_swap_table { _ = @series.swap_table(new_table()) }
}

// The shot counts from the moment that it's taken, so reloading can't take it back.
pub action shoot(aimed: Shot) {
  skip if running

  if not @can_play { return }
  var rng = random.new(Seeds.next())
  shot = @series.surface.disturb(aimed, edit rng)
  slide = @series.shoot(shot) else panic("nobody aims after the last shot")
  await show_slide(
    slide,
    shot,
    frame => { @phase = frame },
    incident => { sound_off(() => sound.incident(incident)) },
  )

  if @game.turn() is not none {
    @phase = :aiming
  } else {
    await show_snap()
    await show_count()
    @phase = :finished
    if @victory is not none { sound_off(() => sound.fanfare()) }
  }
}

// A shot that was taken plays out behind a replay, where it's neither seen nor heard.
fn sound_off(make_sound: fn()) {
  if not playback.is_open { make_sound() }
}

fn show_snap() {
  var shown = 0.0
  await animate(snap.both_still_at, time => {
    seconds = time * snap.both_still_at
    if Side.all.any(side => shown < snap.appears_at(side) + snap.caught_at <= seconds) {
      sound_off(() => sound.twang())
    }

    shown = seconds
    @phase = :snapping(seconds)
  })
}

fn show_count() {
  @phase = :counting(0)
  for i, token in @game.bands().count_order(@game.tokens) {
    await sleep(220ms)
    @phase = :counting(i + 1)
    sound_off(() => sound.count(token.value))
  }

  await sleep(500ms)
}
