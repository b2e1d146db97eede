import ./layout { print_tokens }
import ./samples { sample_game }
import ./scorecard { Outcome }

fn play_out(red: Level, blue: Level, seed: Int) -> Game {
  var game = Game(print_tokens(seed), if seed % 2 == 0 { :red } else { :blue })
  var rng = random.new(seed)
  while game.turn() is some(side) {
    shot = choose_shot(game, side, if side == :red { red } else { blue }, :worn, rng.below(9999))
    _ = game.shoot(Surface.worn.disturb(shot, edit rng))
  }

  game
}

// The shark wins about 57% of its games against the regular, so a few dozen would turn on luck.
test "each level wins most of its games against the one below" {
  set_time_limit(300s)
  (level, rival, count) = each((Level.regular, Level.rookie, 60), (Level.shark, Level.regular, 300))
  games = List.filled_by(count, seed => play_out(level, rival, seed))
  expect games.count(game => Outcome.of(game).winner() == Side.red) > count / 2
}

// Reaching round the +7 is worth 7 points, so it should find at least that.
test "with the last shot, it closes the gap" {
  var game = sample_game(9)
  lead = game.bands().score(:red, game.tokens) - game.bands().score(:blue, game.tokens)
  _ = game.shoot(choose_shot(game, :blue, :shark, :polished, each(0..5)))
  expect game.bands().score(:red, game.tokens) - game.bands().score(:blue, game.tokens) <= lead - 7
}

test "it has a shot that's no harder than a person's, whatever has happened" (
  shots: [Shot; 9],
  taken: u8,
  level: Level,
  seed: Int,
) {
  set_time_limit(120s)
  var game = Game(print_tokens(seed), :red)
  for shot in shots[..taken % 10] { _ = game.shoot(shot) }
  shot = choose_shot(game, game.owner(game.pegs.size), level, :worn, seed)
  expect shot.travel().length() < 1203.0
}
