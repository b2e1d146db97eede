// The game that's on the table, and how far the page has got in showing it.
import random
import storage

import ./computer { Level }
import ./layout { print_tokens }
import ./motion { animate, ease_out }
import ./phase { Phase }
import ./scorecard { Length }
import ./scoring { Token }
import ./seeds { Seeds }
import ./series { Series }
import ./shot { Shot }
import ./side { Side }
import ./slide { Incident, Slide }
import ./snap
import ./sound
import ./surface { Surface }

// Each tab has its own series, which outlasts a reload.
live saved = storage.slot<Series?>("series", none, area: :session)

pub var series = @saved.value else Series(new_table(), Level.regular, :worn, :two)
pub var phase = if @series.game.turn() is none { Phase.finished } else { Phase.aiming }

pub live game = @series.game

// The phase always belongs to this game. A slide is of its latest shot, and nothing snaps early.
tested claim match @phase {
  :aiming => @game.turn() is not none
  :sliding(slide, _) => @game.with_pegs_at(slide.bodies_at(1.0)) == @game
  else => @game.turn() is none
}

// Whoever may shoot right now.
pub live shooter: Side? = if @phase is :aiming { @game.turn() } else { none }
pub live is_computers_shot = @shooter is some(side) and @series.is_computer(side)
pub live person_to_shoot: Side? = if @is_computers_shot { none } else { @shooter }

// How long ago the pegs were fixed, if they have been.
pub live seconds_fixed: F64? = match @phase {
  :aiming | :sliding(_, _) => none
  :snapping(seconds) => seconds
  else => F64.infinity()
}

pub live bodies = @phase.bodies(@game)
pub live bands = @phase.bands(@game)
pub live counted = @phase.counted(@game)
pub live winner = @phase.winner(@game)

// The scorecard follows this and not the phase, so that it isn't worked out again at each frame.
live is_counted = @phase is :finished
pub live scorecard = @series.scorecard(@is_counted)
pub live victory = @scorecard.victory()

task save {
  restart on @series

  @saved.set(@series)
}

pub fn new_table() -> List<Token> { print_tokens(Seeds.next()) }

pub fn start_series(computer: Level?, surface: Surface, length: Length) {
  shoot.stop()
  @series = Series(new_table(), computer, surface, length)
  @phase = :aiming
}

pub fn rematch() {
  start_series(@series.computer, @series.surface, @series.length)
}

pub fn next_game(tokens: List<Token>) {
  if @is_counted and @series.next_game(tokens) { @phase = :aiming }
}

// The shot counts from the moment that it's taken, so reloading can't take it back.
pub action shoot(aimed: Shot) {
  skip if running

  var rng = random.new(Seeds.next())
  shot = @series.surface.disturb(aimed, edit rng)
  slide = @series.shoot(shot) else panic("nobody aims after the last shot")
  await show_slide(slide, seconds: 0.9 + shot.power())
  if @game.turn() is not none {
    @phase = :aiming
  } else {
    await show_snap()
    await show_count()
    @phase = :finished
  }
}

fn show_slide(slide: Slide, seconds: F64) {
  var shown = -1.0
  await animate(seconds, time => {
    progress = ease_out(time)
    for leg in slide.legs {
      if shown < leg.start <= progress { sound_off(leg.incident) }
    }

    shown = progress
    @phase = :sliding(slide, progress)
  })

  // This gives a peg that fell late the time to drop out of sight.
  if slide.legs.any(leg => leg.incident is :fall and leg.start > 0.95) { await sleep(400ms) }
}

fn sound_off(incident: Incident) {
  match incident {
    :launch => sound.launch()
    :knock(_, _, speed) => sound.knock(speed)
    :fall => sound.fall()
  }
}

fn show_snap() {
  var shown = 0.0
  await animate(snap.both_still_at, time => {
    seconds = time * snap.both_still_at
    if Side.all.any(side => shown < snap.appears_at(side) + snap.caught_at <= seconds) {
      sound.twang()
    }

    shown = seconds
    @phase = :snapping(seconds)
  })
}

fn show_count() {
  @phase = :counting(0)
  for i, token in @bands.count_order(@game.tokens) {
    await sleep(220ms)
    @phase = :counting(i + 1)
    sound.count(token.value)
  }

  await sleep(500ms)
}
