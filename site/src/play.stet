// The game in progress, and all that a player can do to it.
import ./controls
import ./notes
import ./paint/sparks { Spark }
import ./rules/aim { Aim }
import ./rules/course { tick_seconds }
import ./rules/game { Game, Kept }
import ./rules/grip { Grip }
import ./rules/grove { Grove }
import ./rules/orchard { Kind }
import ./rules/records
import ./rules/trails { Trails }
import ./rules/vector { Vector }
import ./saved
import ./search
import ./sound

const sunrise_seconds = 6.0
const nightfall_seconds = 1.0

var game = first_game()
var grove = Grove()
pub live kind = @game.kind
pub live night = @game.night
pub live outcome = @game.night.outcome()
pub live can_undo = @game.can_undo()
pub live can_redo = @game.can_redo()
pub live can_start_over = @game.can_start_over()
pub live hinting = @game.hinting
pub live hint = if @hinting is :shown(it) { it } else { none }
pub live is_hinted = @game.is_hinted
pub live stars = records.stars_for(@game)

// Whether the last move wasn't made, since another tab had changed the night.
pub var has_caught_up = false

// How many times a kept night has been brought into play.
var arrivals = 0

pub var aim = Aim {}
pub var shows_all_limits = false

// This runs from 0 at night to 1 when the sun is up.
pub var dawn = 0.0
pub var sparks: List<Spark> = []
pub var trails = Trails()

var grip: Grip? = none

// The rain moves in whole ticks, so that it falls the same way on every screen.
var unspent_seconds = 0.0

fn first_game() -> Game {
  tree = saved.open_tree()
  Game.resume(tree, saved.night(tree))
}

pub fn choose(next: Kind) {
  drop_grip()
  @grove.leave(@game)
  read_kept_night(next)
  @game = @grove.games[next]
  @arrivals += 1
  @has_caught_up = false
  @trails = Trails()
  saved.keep_tree(next)
}

fn read_kept_night(tree: Kind) {
  saved.take_in_changes(tree)
  @grove.catch_up(tree, saved.night(tree))
}

// Brings the other trees up to date with what's kept, so that `progress` can tell of them.
pub fn look_over_trees() {
  for tree in Kind.all {
    if tree != @kind { read_kept_night(tree) }
  }
}

// How far a tree is, if it's half done. A night isn't over until its sunrise has been seen.
pub fn progress(tree: Kind) -> Text? {
  if tree != @kind { return @grove.games.get(tree)?.progress() }
  if @outcome == :won { none } else { @game.progress() }
}

// If another tab has changed the night, this shows that one and doesn't make the move. Only a move
// that changes the night is saved.
fn make_move(move: fn(edit Game)) {
  if saved.is_changed_elsewhere(@kind) {
    choose(copy @kind)
    @has_caught_up = true
    return
  }

  @has_caught_up = false
  before = @game.kept()
  move(edit @game)
  if @game.kept() == before { return }
  if @game.night.log != before.log { @trails = Trails() }
  saved.keep_night(@kind, @game.kept())
  saved.keep_tree(@kind)
}

pub fn start_over() {
  if @can_start_over { make_move(it => it.start_over()) }
}

pub fn undo() {
  if @can_undo { make_move(it => it.undo()) }
}

pub fn redo() {
  if @can_redo { make_move(it => it.redo()) }
}

pub fn advance(seconds: F64) {
  rate = if @outcome == :won { 1.0 / sunrise_seconds } else { -1.0 / nightfall_seconds }
  @dawn = (@dawn + rate * seconds).clamp(0.0, 1.0)
  if not @sparks.is_empty() { sparks.fade(edit @sparks, seconds) }
  if @game.night.is_still() { return }
  @unspent_seconds += seconds
  while @unspent_seconds >= tick_seconds {
    @unspent_seconds -= tick_seconds
    for happening in @game.tick() {
      @sparks.push(Spark(happening))
      sound.play(notes.of(happening))
    }

    @trails.follow(@game.night)
  }
}

// One sunrise can follow another, if the next night was left with its winning drops in the air.
task greet_the_sun {
  run while @outcome == :won
  restart on @arrivals

  // If storage is full, the night makes room for the score.
  saved.keep_night(@kind, Kept {})
  saved.keep_tree(none)
  saved.add_record(@game)
  sound.play(notes.sunrise())
}

pub fn release() { release_from(copy @aim) }

fn release_from(from: Aim) {
  sound.wake()
  if not @night.can_release() { return }
  make_move(it => _ = it.release(from))
  if not @has_caught_up { @trails = Trails.of_last_burst(@night) }
}

pub fn ask_for_hint() {
  if @night.takes_more_rain() { make_move(it => it.ask_for_hint()) }
}

task look_for_a_way {
  run while @game.is_ready_to_search()

  on_exit(() => search.clear_progress())
  trials = await search.run(@night)

  // A hint has its price as soon as it shows, so it waits until it can be seen.
  await until controls.popup is none
  make_move(it => it.finish_search(trials))
}

pub fn follow_hint() {
  if @hint is some(hint) { release_from(hint.aim) }
}

pub fn toggle_limits() { @shows_all_limits = not @shows_all_limits }

pub fn nudge(x: Int, slant: Int) { @aim = @aim.nudged(x, slant) }

// The first pointer to come down has the cloud until it lets go. If it comes down again, its
// release was never reported, so it starts afresh.
pub fn grab(pointer: Int, at: Vector) {
  if @grip is some(first) and first.pointer != pointer { return }
  drop_grip()
  held = Grip(pointer, at, @aim)
  @aim = held.anchor
  @grip = held
}

pub fn point(pointer: Int, at: Vector) {
  if edit @grip is some(held) {
    if held.pointer == pointer { @aim = held.drag(at) }
  } else {
    @aim = @aim.moved_to(at.x)
  }
}

pub fn let_go(pointer: Int) {
  if @grip?.pointer != pointer { return }
  release()
  drop_grip()
}

// Ends a drag, and straightens the rain again.
pub fn drop_grip() {
  if @grip.take() is some(held) { @aim = held.anchor }
}

// A button that's let go over another window is never reported.
task drop_grip_on_blur {
  loop {
    await Window.wait_for(["blur"])
    drop_grip()
  }
}
