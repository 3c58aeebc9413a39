fn pour(edit game: Game, x: aim.CloudX, ticks: Int = 1500) {
  expect game.release(Aim { x })
  for _ in 0..ticks { _ = game.tick() }
}

test "Undo takes back one burst, and the same burst then does the same again" {
  var game = Game(:crabapple)
  expect not game.can_undo()
  pour(edit game, 260)
  first = game.night
  pour(edit game, 500)
  second = game.night
  game.undo()
  expect game.night == first
  pour(edit game, 500)
  expect game.night == second
}

test "Undo lets an earlier burst finish falling" {
  var game = Game(:crabapple), alone = Game(:crabapple)
  pour(edit alone, 260)
  pour(edit game, 260, ticks: 60)
  pour(edit game, 500, ticks: 60)
  game.undo()
  expect game.night == alone.night
}

test "one Undo mends a snap, however fast the bursts came" {
  var game = Game(:crabapple)
  pause = each(46, 600)
  while game.night.outcome() == :playing { pour(edit game, 260, ticks: pause) }
  expect game.night.outcome() == :lost and not game.release(Aim {})
  game.undo()
  expect game.night.outcome() == :playing and game.night.is_still() and game.night.bursts > 3
}

test "a burst that's refused leaves nothing to undo" {
  var game = Game(:crabapple)
  expect game.release(Aim {}) and not game.release(Aim {})
  game.undo()
  expect game.night.bursts == 0 and not game.can_undo()
}

test "starting over can be undone, even if it's done twice" {
  var game = Game(:crabapple)
  pour(edit game, 260)
  before = game.night
  game.start_over()
  game.start_over()
  expect game.night == Game(:crabapple).night
  game.undo()
  expect game.night == before
}
