import icons { Icon }
import ./play
import ./stage { Stage }
import ./tally

view Page() {
  <main class="dark">
    <Stage/>
    <header>
      <h1>"Glaze the " <span>"Winter Tree"</span></h1>
      <section class="score" aria-label="Tonight's tree">
        <div class="title">
          <h2>{play.kind.title}</h2>
          <p>"{play.night.bursts.with_noun("burst", "bursts")} · par {play.kind.par}"</p>
        </div>
        <tally.Berries/>
        <tally.Strain/>
        <tally.Drops/>
      </section>
    </header>
    <footer>
      <nav aria-label="Controls">
        <button aria-pressed={play.shows_all_limits} on.click={play.toggle_limits()}>
          <Icon name={icons.weight}/>"Limits"
        </button>
      </nav>
    </footer>
  </main>
}
