import json
import random

import ./samples { lively_game, lively_shot, sample_game, without_its_shots }

test "a replay shows each table and slide just as they were, however it's stepped through" (
  seed: Int,
  steps_forward: List<Bool>,
) {
  var rng = random.new(seed)
  var game = lively_game(seed, 0), slides = List<Slide>()
  var tables: List<Game> = [game]
  while game.shoot(lively_shot(game, edit rng)) is some(slide) {
    slides.push(slide)
    tables.push(game)
  }

  var replay = Replay.of(json.decode<Game>(json.encode(game))) else panic("there's no replay")
  var step = 0
  for is_forward in steps_forward + List.filled(11, true) + List.filled(11, false) {
    expect replay.game == tables[step] and replay.step() == step
    if is_forward { expect replay.forward() == slides.get(step) } else { replay.back() }
    step = if is_forward { min(step + 1, 10) } else { max(step - 1, 0) }
  }
}

test "a game has a replay only once it's over, and only if all its shots were kept" {
  shots = each(0..=10)
  expect (Replay.of(sample_game(shots)) is not none) == (shots == 10)

  var game = without_its_shots(sample_game(shots))
  for shot in sample_game(10).shots[shots..] { _ = game.shoot(shot) }
  expect (Replay.of(game) is not none) == (shots == 0)
}

test "a game whose saved shots don't lead to its pegs has no replay" {
  saved = json.encode(sample_game(10))
  expect Replay.of(json.decode<Game>(saved)) is not none
  expect Replay.of(json.decode<Game>(saved.replace(`"lane":-200`, `"lane":-201`))) is none
}
