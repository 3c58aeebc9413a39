import icons { Icon }
import ./advice { Advice }
import ./play
import ./stage { Stage }
import ./tally

view Page() {
  <main class="dark">
    <Stage/>
    <header>
      <h1>"Glaze the " <span>"Winter Tree"</span></h1>
      <section class="score" aria-label="Tonight's tree">
        <div class="title">
          <h2>{play.kind.title}</h2>
          <p>"{play.night.bursts.with_noun("burst", "bursts")} · par {play.kind.par}"</p>
        </div>
        <tally.Berries/>
        <tally.Strain/>
        <tally.Drops/>
      </section>
    </header>
    <footer>
      <Advice/>
      <nav aria-label="Controls">
        <button disabled={not play.can_undo} on.click={play.undo()}>
          <Icon name={icons.undo_2}/>"Undo"
        </button>
        <button disabled={play.night.bursts == 0} on.click={play.start_over()}>
          <Icon name={icons.refresh_cw}/>"Start over"
        </button>
        <button aria-pressed={play.shows_all_limits} on.click={play.toggle_limits()}>
          <Icon name={icons.weight}/>"Limits"
        </button>
      </nav>
    </footer>
  </main>
}
