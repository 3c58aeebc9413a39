import ./trails { Trails }

fn pour(edit game: Game, x: aim.CloudX, ticks: Int = 1500) {
  expect game.release(Aim { x })
  for _ in 0..ticks { _ = game.tick() }
}

test "Undo takes back one burst, and the same burst then does the same again" {
  var game = Game(:crabapple)
  expect not game.can_undo()
  pour(edit game, 260)
  first = game.night
  pour(edit game, 500)
  second = game.night
  game.undo()
  expect game.night == first
  pour(edit game, 500)
  expect game.night == second
}

test "Undo lets an earlier burst finish falling" {
  var game = Game(:crabapple), alone = Game(:crabapple)
  pour(edit alone, 260)
  pour(edit game, 260, ticks: 60)
  pour(edit game, 500, ticks: 60)
  game.undo()
  expect game.night == alone.night
}

test "one Undo mends a snap, however fast the bursts came" {
  var game = Game(:crabapple)
  pause = each(46, 600)
  while game.night.outcome() == :playing { pour(edit game, 260, ticks: pause) }
  expect game.night.outcome() == :lost and not game.release(Aim {})
  game.undo()
  expect game.night.outcome() == :playing and game.night.is_still() and game.night.bursts > 3
}

test "a burst that's refused leaves nothing to undo" {
  var game = Game(:crabapple)
  expect game.release(Aim {}) and not game.release(Aim {})
  game.undo()
  expect game.night.bursts == 0 and not game.can_undo()
}

test "starting over can be undone, even if it's done twice" {
  var game = Game(:crabapple)
  pour(edit game, 260)
  before = game.night
  game.start_over()
  game.start_over()
  expect game.night == Game(:crabapple).night
  game.undo()
  expect game.night == before
}

const crabapple_solution = [452, 117, 550, 557, 552]

test "neither Undo nor Start over and then Undo goes back from a sunrise" {
  var game = Game(:crabapple)
  for x in crabapple_solution { pour(edit game, x) }
  game.undo()
  expect game.night.outcome() == :won and game.night.bursts == 5 and not game.can_undo()
  game.start_over()
  game.undo()
  expect game.night == Game(:crabapple).night and not game.can_undo()
}

test "starting over keeps to the same tree" {
  kind = each(Kind.all)
  var game = Game(kind)
  pour(edit game, 260, ticks: 0)
  game.start_over()
  expect game.night == Night(kind.grow())
}

test "Undo can bring on the sunrise, if the drops that were falling seal the last berry" {
  var game = Game(:crabapple)
  for x in crabapple_solution[..4] { pour(edit game, x) }
  pour(edit game, crabapple_solution[4], ticks: 46)
  pour(edit game, 260, ticks: 46)
  game.undo()
  expect game.night.outcome() == :won and game.night.bursts == 5
}

test "Undo and Redo leave what letting the rain freeze would, for the next burst and each Undo" {
  set_time_limit(120s)
  kind = each(Kind.all)
  var game = Game(kind)
  for (x, ticks) in [(300, 45), (460, 170), (380, 1500), (250, 60), (520, 20)] {
    pour(edit game, x, ticks: ticks)
  }

  var redone = copy game
  for _ in 0..3 { redone.undo() }
  for _ in 0..3 { redone.redo() }
  expect not game.night.water.is_empty() and not redone.can_redo()
  for _ in 0..1500 { _ = game.tick() }
  expect redone.night == game.night
  pour(edit game, 420)
  pour(edit redone, 420)
  expect redone.night == game.night and Game.resume(kind, redone.kept()).night == game.night
  while game.can_undo() {
    game.undo()
    redone.undo()
    expect redone.night == game.night
  }

  expect not redone.can_undo()
}

test "one Redo reverses an Undo that took back both a Start over and a snap" {
  var game = Game(:crabapple)
  for _ in 0..7 { pour(edit game, 250) }
  game.start_over()
  for _ in 0..2 {
    game.undo()
    expect game.night.bursts == 6
    game.redo()
    expect game.night == Game(:crabapple).night and not game.can_redo()
  }
}

test "Redo doesn't go back from a sunrise that an Undo brought on" {
  var game = Game(:crabapple)
  for x in crabapple_solution[..4] { pour(edit game, x) }
  pour(edit game, crabapple_solution[4], ticks: 46)
  if each(true, false) { pour(edit game, 260, ticks: 46) } else { game.start_over() }
  game.undo()
  game.redo()
  expect game.night.outcome() == :won and game.night.bursts == 5 and not game.can_redo()
  game.start_over()
  expect not game.can_redo()
}

test "a resumed night has every drop frozen where it would have been, and goes on the same" {
  set_time_limit(120s)
  kind = each(Kind.all)
  var game = Game(kind)
  for (x, ticks) in [(300, 45), (460, 170), (380, 1500), (250, 400), (520, 20)] {
    pour(edit game, x, ticks: ticks)
  }

  var resumed = Game.resume(kind, game.kept())
  expect not game.night.water.is_empty()
  for _ in 0..1500 { _ = game.tick() }
  expect resumed.night == game.night
  pour(edit game, 420)
  pour(edit resumed, 420)
  expect resumed.night == game.night
  for bursts in reverse 0..6 {
    game.undo()
    resumed.undo()
    expect resumed.night == game.night and resumed.night.bursts == bursts
  }

  expect not resumed.can_undo()
}

test "a log that couldn't have been played leaves the tree bare" {
  (x, count, pause) = each((250, 2, 44), (250, 8, 1500))
  game = Game.resume(:crabapple, Kept { log: List.filled(count, Burst { aim: Aim { x }, pause }) })
  expect game.night == Game(:crabapple).night and not game.can_undo()
}

test "the longest pause in a log takes no longer than the tree needs to come to rest" {
  log = List.filled(2, Burst { aim: Aim {}, pause: 1 << 50 })
  expect Game.resume(:crabapple, Kept { log }).night.bursts == 2
}

test "a night of any length is resumed whole, and Undo takes back its last 1,000 bursts" {
  set_time_limit(180s)
  miss = Burst { aim: Aim { x: 20, slant: -40 }, pause: 45 }
  var game = Game.resume(:crabapple, Kept { log: List.filled(1002, miss) }), steps = 0
  expect game.night.ground.size == 10_020
  while game.can_undo() {
    game.undo()
    steps += 1
  }

  expect steps == 1000 and game.night.bursts == 2

  // Redo brings back every one of them.
  for _ in 0..1000 { game.redo() }
  expect game.night.ground.size == 10_020 and not game.can_redo()
}

// The last two are runs of bursts, which reach endings that single ones seldom would.
type Move = rain(Aim) | short_wait | long_wait | undo | redo | start_over | hint | flood | solve
type Moves = List<Move> where it.size <= 10
type RunLength = Int where 0 <= it <= 4

// A night, and a plain list of those that Undo should go back through. Each has the number of its
// attempt, which is new at each Start over.
type Timeline { night: Night, attempt: Int = 0, earlier: List<(Night, Int)> = [] }

// A game, and beside it a plain model. That keeps the whole timeline from before each Undo, and
// which attempts are hinted.
type Twins {
  game: Game,
  now: Timeline,
  before_undos: List<Timeline> = [],
  hinted: List<Bool> = [false],
}

fn Twins.is_hinted(self) -> Bool { @hinted[@now.attempt] }

fn Twins.rain(edit self, from: Aim, ticks: Int) {
  before = copy @now.night
  is_released = @now.night.release(from)
  if is_released {
    @now.earlier.push((before, @now.attempt))
    @before_undos.clear()
  }

  expect @game.release(from) == is_released
  @wait(ticks)
}

fn Twins.wait(edit self, ticks: Int) {
  for _ in 0..ticks { expect @game.tick() == @now.night.tick() }
  if @now.night.outcome() == :won {
    @now.earlier.clear()
    @before_undos.clear()
  }
}

fn Twins.undo(edit self) {
  @game.undo()
  if not @now.earlier.is_empty() { @before_undos.push(@now) }
  while @now.earlier.pop() is some((before, attempt)) {
    if @is_hinted() { @hinted[attempt] = true }
    @now.night = before
    @now.attempt = attempt
    @now.night.settle()
    if @now.night.outcome() != :lost { break }
  }

  @wait(0)
  expect @game.night.outcome() != :lost
}

fn Twins.redo(edit self) {
  @game.redo()
  @now = @before_undos.pop() else return
  while not @now.night.is_still() { _ = @now.night.tick() }
  @wait(0)
}

fn Twins.start_over(edit self) {
  @game.start_over()
  if @now.night.bursts == 0 and not @is_hinted() { return }
  if @now.night.outcome() != :won { @now.earlier.push((@now.night, @now.attempt)) }
  @before_undos.clear()
  @now.night = Night(@game.kind.grow())
  @now.attempt = @hinted.size
  @hinted.push(false)
}

// The plain night knows nothing of the search, so the two would part if that changed anything.
fn Twins.hint(edit self) {
  @game.ask_for_hint()
  while not @now.night.is_still() { @wait(1) }
  search(edit @game)
  if @game.hinting is :shown(_) { @hinted[@now.attempt] = true }
}

fn compare_with_model(kind: Kind, moves: [Move]) {
  var twins = Twins { game: Game(kind), now: Timeline { night: Night(kind.grow()) } }
  for move in moves {
    match move {
      :rain(from) => twins.rain(from, 50)
      :short_wait => twins.wait(20)
      :long_wait => twins.wait(600)
      :undo => twins.undo()
      :redo => twins.redo()
      :start_over => twins.start_over()
      :hint => twins.hint()
      :flood => for _ in 0..14 { twins.rain(Aim { x: 260 }, 46) }
      :solve => for x in crabapple_solution { twins.rain(Aim { x }, 1000) }
    }

    expect twins.game.kind == kind and twins.game.night == twins.now.night
    expect twins.game.can_undo() == not twins.now.earlier.is_empty()
    expect twins.game.can_redo() == not twins.before_undos.is_empty()
    expect twins.game.is_hinted == twins.is_hinted()
  }

  twins.now.night.settle()
  resumed = Game.resume(kind, twins.game.kept())
  expect resumed.night == twins.now.night and resumed.is_hinted == twins.is_hinted()
}

test "Undo and Redo agree with a plain list of nights, and Undo always mends a snap" (
  other: Kind?,
  moves: Moves,
) {
  set_time_limit(180s)
  compare_with_model(other else :crabapple, moves)
}

// Random play seldom has a run of Undos and Redos, since most moves forget what there was to redo.
test "so they do in runs, with hints between them, after any play" (
  moves: Moves,
  rounds: [(RunLength, Bool, RunLength); 3],
) {
  set_time_limit(180s)
  var all = moves.map(it => it)
  for (undos, is_hint_asked, redos) in rounds {
    all += List.filled(undos, Move.undo)
    if is_hint_asked { all.push(:hint) }
    all += List.filled(redos, Move.redo)
  }

  compare_with_model(:crabapple, all)
}

// A short search, of straight rain over each of the crabapple's berries.
fn search(edit game: Game) {
  game.ask_for_hint()
  game.finish_search(hint.try_aims(game.night, [110, 450, 550].map(x => Aim { x })))
}

fn shown(game: Game) -> Hint {
  if game.hinting is :shown(it) { it } else { panic("no hint") }
}

test "a search waits for the tree to rest, and then gives what it would have if asked later" {
  var early = Game(:crabapple), late = Game(:crabapple)
  pour(edit early, 452, ticks: 50)
  search(edit early)
  while not early.night.is_still() {
    expect early.hinting == :looking and not early.is_ready_to_search() and not early.is_hinted
    _ = early.tick()
  }

  expect early.is_ready_to_search()
  pour(edit late, 452)
  search(edit early)
  search(edit late)
  expect shown(early) == shown(late) and early.night == late.night
}

test "a snap or the last berry ends a search for free, and no other is on offer" {
  var game = Game(:crabapple)
  xs = each(List.filled(7, 250), crabapple_solution.map(x => x))
  for x in xs[..xs.size - 1] { pour(edit game, x) }
  pour(edit game, xs[xs.size - 1], ticks: 0)
  game.ask_for_hint()
  while game.night.takes_more_rain() {
    expect game.hinting == :looking
    _ = game.tick()
  }

  expect game.hinting == :off
  game.settle()
  search(edit game)
  expect game.hinting == :off and not game.is_hinted
}

test "a search that finds nothing is free, and asking again does nothing until the next move" {
  var game = Game(:crabapple)
  game.ask_for_hint()
  game.finish_search(hint.try_aims(game.night, [Aim { x: 20 }]))
  search(edit game)
  expect game.hinting == :no_way and not game.is_hinted and not game.can_start_over()
  pour(edit game, 20)
  search(edit game)
  expect game.is_hinted
}

test "undoing a Start over makes the night hinted if either night was, even a bare one" {
  (was_first_hinted, was_second_hinted) = (each(false, true), each(false, true))
  var game = Game(:crabapple)
  if not was_first_hinted or each(false, true) { pour(edit game, 452) }
  if was_first_hinted { search(edit game) }
  first = game.night
  game.start_over()
  expect not game.is_hinted and game.hinting == :off
  if was_second_hinted { search(edit game) }
  game.undo()
  expect game.night == first and game.is_hinted == (was_first_hinted or was_second_hinted)
}

test "Redo ends a search or a hint, and the hint keeps its price" {
  is_shown = each(false, true)
  var game = Game(:crabapple)
  for x in crabapple_solution[..3] { pour(edit game, x) }
  for _ in 0..2 { game.undo() }
  if is_shown { search(edit game) } else { game.ask_for_hint() }
  for bursts in [2, 3] {
    game.redo()
    expect game.night.bursts == bursts and game.hinting == :off and game.is_hinted == is_shown
  }
}

test "a Start over that's redone brings back the later night with its own mark" {
  (is_first_hinted, is_second_hinted) = (each(false, true), each(false, true))
  var game = Game(:crabapple)
  pour(edit game, 452)
  game.start_over()
  pour(edit game, 117)
  game.undo()
  if is_second_hinted { search(edit game) }
  game.undo()
  if is_first_hinted { search(edit game) }
  for bursts in [0, 1] {
    game.redo()
    expect game.night.bursts == bursts and game.is_hinted == is_second_hinted
  }

  for _ in 0..2 { game.undo() }
  expect game.is_hinted == (is_first_hinted or is_second_hinted)
}

// Each side that has ice on it, found with no help from the search.
fn iced_sides(night: Night) -> List<(Int, Int)> {
  seats = night.burden.ice.filter_map(it => if it.seat is :berry(berry, side) {
    (berry, side)
  } else {
    none
  })

  Set.of(seats).keys().sorted()
}

test "in play, tick by tick, a hint ices just its sides along its paths, and snaps nothing" (
  kind: Kind,
  earlier: [Aim; 5],
  tried: [Aim; 6],
) {
  set_time_limit(180s)
  var game = Game(kind)
  for from in earlier {
    _ = game.release(from)
    for _ in 0..200 { _ = game.tick() }
  }

  game.ask_for_hint()
  while not game.night.is_still() { _ = game.tick() }
  before = game.night
  game.finish_search(hint.try_aims(before, tried))
  :shown(promise) = copy game.hinting else return
  expect game.night == before and game.release(promise.aim)
  var trails = Trails.of_last_burst(game.night)
  while not game.night.is_still() {
    _ = game.tick()
    trails.follow(game.night)
  }

  expect game.night.outcome() != :lost and trails.paths == promise.paths
  expect iced_sides(game.night)
    == (iced_sides(before) + promise.sides.map(it => (it.berry, it.side))).sorted()
}
