// The game that's on the table, and how far the page has got in showing it.
import random
import storage

import ./computer { Level }
import ./game { Game }
import ./layout { print_tokens }
import ./motion { animate, ease_out }
import ./phase { Phase }
import ./scoring { Token }
import ./seeds { Seeds }
import ./series { Series }
import ./shot { Shot }
import ./side { Side }
import ./slide { Incident, Slide }
import ./snap
import ./sound
import ./surface { Surface }

// Each tab has its own series, which outlasts a reload.
live saved = storage.slot<Series?>("series", none, area: :session)

pub var series = @saved.value else new_series(Level.regular, :worn)
pub var phase = if @series.game.turn() is none { Phase.finished } else { Phase.aiming }

pub live game = @series.game

// The phase always belongs to this game. A slide is of its latest shot, and nothing snaps early.
tested claim match @phase {
  :aiming => @game.turn() is not none
  :sliding(slide, _) => @game.with_pegs_at(slide.bodies_at(1.0)) == @game
  else => @game.turn() is none
}

// Whoever may shoot right now.
pub live shooter: Side? = if @phase is :aiming { @game.turn() } else { none }
pub live is_computers_shot = @shooter is some(side) and @series.is_computer(side)
pub live person_to_shoot: Side? = if @is_computers_shot { none } else { @shooter }

// How long ago the pegs were fixed, if they have been.
pub live seconds_fixed: F64? = match @phase {
  :aiming | :sliding(_, _) => none
  :snapping(seconds) => seconds
  else => F64.infinity()
}

pub live bodies = @phase.bodies(@game)
pub live bands = @phase.bands(@game)
pub live counted = @phase.counted(@game)
pub live winner = @phase.winner(@game)

pub fn wins(side: Side) -> Int {
  @series.earlier_wins(side) + if @winner == side { 1 } else { 0 }
}

task save {
  restart on @series

  @saved.set(@series)
}

pub fn new_table() -> List<Token> { print_tokens(Seeds.next()) }

fn new_series(computer: Level?, surface: Surface) -> Series {
  Series { game: Game(new_table(), :red), computer, surface }
}

pub fn start_series(computer: Level?, surface: Surface) {
  shoot.stop()
  @series = new_series(computer, surface)
  @phase = :aiming
}

pub fn next_game(tokens: List<Token>) {
  if @phase is not :finished { return }
  @series.next_game(tokens)
  @phase = :aiming
}

// The shot counts from the moment that it's taken, so reloading can't take it back.
pub action shoot(aimed: Shot) {
  skip if running

  var rng = random.new(Seeds.next())
  shot = @series.surface.disturb(aimed, edit rng)
  slide = @series.game.shoot(shot) else panic("nobody aims after the last shot")
  await show_slide(slide, seconds: 0.9 + shot.power())
  if @game.turn() is not none {
    @phase = :aiming
  } else {
    await show_snap()
    await show_count()
    @phase = :finished
  }
}

fn show_slide(slide: Slide, seconds: F64) {
  var shown = -1.0
  await animate(seconds, time => {
    progress = ease_out(time)
    for leg in slide.legs {
      if shown < leg.start <= progress { sound_off(leg.incident) }
    }

    shown = progress
    @phase = :sliding(slide, progress)
  })

  // This gives a peg that fell late the time to drop out of sight.
  if slide.legs.any(leg => leg.incident is :fall and leg.start > 0.95) { await sleep(400ms) }
}

fn sound_off(incident: Incident) {
  match incident {
    :launch => sound.launch()
    :knock(_, _, speed) => sound.knock(speed)
    :fall => sound.fall()
  }
}

fn show_snap() {
  var shown = 0.0
  await animate(snap.both_still_at, time => {
    seconds = time * snap.both_still_at
    if Side.all.any(side => shown < snap.appears_at(side) + snap.caught_at <= seconds) {
      sound.twang()
    }

    shown = seconds
    @phase = :snapping(seconds)
  })
}

fn show_count() {
  @phase = :counting(0)
  for i, token in @bands.count_order(@game.tokens) {
    await sleep(220ms)
    @phase = :counting(i + 1)
    sound.count(token.value)
  }

  await sleep(500ms)
}
