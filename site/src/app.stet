import icons { Icon }
import ./advice { Advice }
import ./picker { Picker }
import ./play
import ./stage { Stage }
import ./tally

var is_choosing = false

view Page() {
  <main class="dark">
    <Stage/>
    <header>
      <h1>"Glaze the " <span>"Winter Tree"</span></h1>
      <section class="score" aria-label="Tonight's tree">
        <div class="title">
          <h2>{play.kind.title}</h2>
          <p>"{play.night.bursts.with_noun("burst", "bursts")} · par {play.kind.par}"</p>
        </div>
        <tally.Berries/>
        <tally.Strain/>
        <tally.Drops/>
      </section>
    </header>
    <footer>
      <Advice on.choose_tree={@is_choosing = true}/>
      <nav aria-label="Controls">
        <button disabled={not play.can_undo} on.click={play.undo()}>
          <Icon name={icons.undo_2}/>"Undo"
        </button>
        <button disabled={play.night.bursts == 0} on.click={play.start_over()}>
          <Icon name={icons.refresh_cw}/>"Start over"
        </button>
        <button aria-pressed={play.shows_all_limits} on.click={play.toggle_limits()}>
          <Icon name={icons.weight}/>"Limits"
        </button>
        <button on.click={@is_choosing = true}><Icon name={icons.trees}/>"Trees"</button>
      </nav>
    </footer>
    if @is_choosing { <Picker on.close={@is_choosing = false}/> }
  </main>
}
