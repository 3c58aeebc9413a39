import ./trails { Trails }

fn pour(edit game: Game, x: aim.CloudX, ticks: Int = 1500) {
  expect game.release(Aim { x })
  for _ in 0..ticks { _ = game.tick() }
}

test "Undo takes back one burst, and the same burst then does the same again" {
  var game = Game(:crabapple)
  expect not game.can_undo()
  pour(edit game, 260)
  first = game.night
  pour(edit game, 500)
  second = game.night
  game.undo()
  expect game.night == first
  pour(edit game, 500)
  expect game.night == second
}

test "Undo lets an earlier burst finish falling" {
  var game = Game(:crabapple), alone = Game(:crabapple)
  pour(edit alone, 260)
  pour(edit game, 260, ticks: 60)
  pour(edit game, 500, ticks: 60)
  game.undo()
  expect game.night == alone.night
}

test "one Undo mends a snap, however fast the bursts came" {
  var game = Game(:crabapple)
  pause = each(46, 600)
  while game.night.outcome() == :playing { pour(edit game, 260, ticks: pause) }
  expect game.night.outcome() == :lost and not game.release(Aim {})
  game.undo()
  expect game.night.outcome() == :playing and game.night.is_still() and game.night.bursts > 3
}

test "a burst that's refused leaves nothing to undo" {
  var game = Game(:crabapple)
  expect game.release(Aim {}) and not game.release(Aim {})
  game.undo()
  expect game.night.bursts == 0 and not game.can_undo()
}

test "starting over can be undone, even if it's done twice" {
  var game = Game(:crabapple)
  pour(edit game, 260)
  before = game.night
  game.start_over()
  game.start_over()
  expect game.night == Game(:crabapple).night
  game.undo()
  expect game.night == before
}

const crabapple_solution = [452, 117, 550, 557, 552]

test "neither Undo nor Start over and then Undo goes back from a sunrise" {
  var game = Game(:crabapple)
  for x in crabapple_solution { pour(edit game, x) }
  game.undo()
  expect game.night.outcome() == :won and game.night.bursts == 5 and not game.can_undo()
  game.start_over()
  game.undo()
  expect game.night == Game(:crabapple).night and not game.can_undo()
}

test "starting over keeps to the same tree" {
  kind = each(Kind.all)
  var game = Game(kind)
  pour(edit game, 260, ticks: 0)
  game.start_over()
  expect game.night == Night(kind.grow())
}

test "Undo can bring on the sunrise, if the drops that were falling seal the last berry" {
  var game = Game(:crabapple)
  for x in crabapple_solution[..4] { pour(edit game, x) }
  pour(edit game, crabapple_solution[4], ticks: 46)
  pour(edit game, 260, ticks: 46)
  game.undo()
  expect game.night.outcome() == :won and game.night.bursts == 5
}

test "a resumed night has every drop frozen where it would have been, and goes on the same" {
  set_time_limit(120s)
  kind = each(Kind.all)
  var game = Game(kind)
  for (x, ticks) in [(300, 45), (460, 170), (380, 1500), (250, 400), (520, 20)] {
    pour(edit game, x, ticks: ticks)
  }

  var resumed = Game.resume(kind, game.kept())
  expect not game.night.water.is_empty()
  for _ in 0..1500 { _ = game.tick() }
  expect resumed.night == game.night
  pour(edit game, 420)
  pour(edit resumed, 420)
  expect resumed.night == game.night
  for bursts in reverse 0..6 {
    game.undo()
    resumed.undo()
    expect resumed.night == game.night and resumed.night.bursts == bursts
  }

  expect not resumed.can_undo()
}

test "a log that couldn't have been played leaves the tree bare" {
  (x, count, pause) = each((250, 2, 44), (250, 8, 1500))
  game = Game.resume(:crabapple, Kept { log: List.filled(count, Burst { aim: Aim { x }, pause }) })
  expect game.night == Game(:crabapple).night and not game.can_undo()
}

test "the longest pause in a log takes no longer than the tree needs to come to rest" {
  log = List.filled(2, Burst { aim: Aim {}, pause: 1 << 50 })
  expect Game.resume(:crabapple, Kept { log }).night.bursts == 2
}

test "a night of any length is resumed whole, and Undo takes back its last 1,000 bursts" {
  set_time_limit(180s)
  miss = Burst { aim: Aim { x: 20, slant: -40 }, pause: 45 }
  var game = Game.resume(:crabapple, Kept { log: List.filled(1002, miss) }), steps = 0
  expect game.night.ground.size == 10_020
  while game.can_undo() {
    game.undo()
    steps += 1
  }

  expect steps == 1000 and game.night.bursts == 2
}

// The last two are runs of bursts, which reach endings that single ones seldom would.
type Move = rain(Aim) | short_wait | long_wait | undo | start_over | hint | flood | solve
type Moves = List<Move> where it.size <= 10

// A game, and beside it a plain list of the nights that Undo should go back through, each with
// whether it was hinted.
type Twins { game: Game, night: Night, is_hinted: Bool = false, earlier: List<(Night, Bool)> = [] }

fn Twins.rain(edit self, from: Aim, ticks: Int) {
  before = copy @night
  is_released = @night.release(from)
  if is_released { @earlier.push((before, @is_hinted)) }
  expect @game.release(from) == is_released
  @wait(ticks)
}

fn Twins.wait(edit self, ticks: Int) {
  for _ in 0..ticks { expect @game.tick() == @night.tick() }
  if @night.outcome() == :won { @earlier.clear() }
}

fn Twins.undo(edit self) {
  @game.undo()
  while @earlier.pop() is some((before, was_hinted)) {
    @night = before
    @is_hinted = @is_hinted or was_hinted
    @night.settle()
    if @night.outcome() != :lost { break }
  }

  @wait(0)
  expect @game.night.outcome() != :lost
}

fn Twins.start_over(edit self) {
  @game.start_over()
  if (@night.bursts > 0 or @is_hinted) and @night.outcome() != :won {
    @earlier.push((@night, @is_hinted))
  }

  @night = Night(@game.kind.grow())
  @is_hinted = false
}

// The plain night knows nothing of the search, so the two would part if that changed anything.
fn Twins.hint(edit self) {
  @game.ask_for_hint()
  while not @night.is_still() { @wait(1) }
  search(edit @game)
  if @game.hinting is :shown(_) { @is_hinted = true }
}

test "Undo agrees with a plain list of nights, and always mends a snap" (
  other: Kind?,
  moves: Moves,
) {
  set_time_limit(180s)
  kind = other else :crabapple
  var twins = Twins { game: Game(kind), night: Night(kind.grow()) }
  for move in moves {
    match move {
      :rain(from) => twins.rain(from, 50)
      :short_wait => twins.wait(20)
      :long_wait => twins.wait(600)
      :undo => twins.undo()
      :start_over => twins.start_over()
      :hint => twins.hint()
      :flood => for _ in 0..14 { twins.rain(Aim { x: 260 }, 46) }
      :solve => for x in crabapple_solution { twins.rain(Aim { x }, 1000) }
    }

    expect twins.game.kind == kind and twins.game.night == twins.night
    expect twins.game.can_undo() == not twins.earlier.is_empty()
    expect twins.game.is_hinted == twins.is_hinted
  }

  twins.night.settle()
  resumed = Game.resume(kind, twins.game.kept())
  expect resumed.night == twins.night and resumed.is_hinted == twins.is_hinted
}

// A short search, of straight rain over each of the crabapple's berries.
fn search(edit game: Game) {
  game.ask_for_hint()
  game.finish_search(hint.try_aims(game.night, [110, 450, 550].map(x => Aim { x })))
}

fn shown(game: Game) -> Hint {
  if game.hinting is :shown(it) { it } else { panic("no hint") }
}

test "a search waits for the tree to rest, and then gives what it would have if asked later" {
  var early = Game(:crabapple), late = Game(:crabapple)
  pour(edit early, 452, ticks: 50)
  search(edit early)
  while not early.night.is_still() {
    expect early.hinting == :looking and not early.is_ready_to_search() and not early.is_hinted
    _ = early.tick()
  }

  expect early.is_ready_to_search()
  pour(edit late, 452)
  search(edit early)
  search(edit late)
  expect shown(early) == shown(late) and early.night == late.night
}

test "a snap or the last berry ends a search for free, and no other is on offer" {
  var game = Game(:crabapple)
  xs = each(List.filled(7, 250), crabapple_solution.map(x => x))
  for x in xs[..xs.size - 1] { pour(edit game, x) }
  pour(edit game, xs[xs.size - 1], ticks: 0)
  game.ask_for_hint()
  while game.night.takes_more_rain() {
    expect game.hinting == :looking
    _ = game.tick()
  }

  expect game.hinting == :off
  game.settle()
  search(edit game)
  expect game.hinting == :off and not game.is_hinted
}

test "a search that finds nothing is free, and asking again does nothing until the next move" {
  var game = Game(:crabapple)
  game.ask_for_hint()
  game.finish_search(hint.try_aims(game.night, [Aim { x: 20 }]))
  search(edit game)
  expect game.hinting == :no_way and not game.is_hinted and not game.can_start_over()
  pour(edit game, 20)
  search(edit game)
  expect game.is_hinted
}

test "undoing a Start over makes the night hinted if either night was, even a bare one" {
  (was_first_hinted, was_second_hinted) = (each(false, true), each(false, true))
  var game = Game(:crabapple)
  if not was_first_hinted or each(false, true) { pour(edit game, 452) }
  if was_first_hinted { search(edit game) }
  first = game.night
  game.start_over()
  expect not game.is_hinted and game.hinting == :off
  if was_second_hinted { search(edit game) }
  game.undo()
  expect game.night == first and game.is_hinted == (was_first_hinted or was_second_hinted)
}

// Each side that has ice on it, found with no help from the search.
fn iced_sides(night: Night) -> List<(Int, Int)> {
  seats = night.burden.ice.filter_map(it => if it.seat is :berry(berry, side) {
    (berry, side)
  } else {
    none
  })

  Set.of(seats).keys().sorted()
}

test "in play, tick by tick, a hint ices just its sides along its paths, and snaps nothing" (
  kind: Kind,
  earlier: [Aim; 5],
  tried: [Aim; 6],
) {
  set_time_limit(180s)
  var game = Game(kind)
  for from in earlier {
    _ = game.release(from)
    for _ in 0..200 { _ = game.tick() }
  }

  game.ask_for_hint()
  while not game.night.is_still() { _ = game.tick() }
  before = game.night
  game.finish_search(hint.try_aims(before, tried))
  :shown(promise) = copy game.hinting else return
  expect game.night == before and game.release(promise.aim)
  var trails = Trails.of_last_burst(game.night)
  while not game.night.is_still() {
    _ = game.tick()
    trails.follow(game.night)
  }

  expect game.night.outcome() != :lost and trails.paths == promise.paths
  expect iced_sides(game.night)
    == (iced_sides(before) + promise.sides.map(it => (it.berry, it.side))).sorted()
}
