import ./play
import ./rules/orchard { Kind }
import ./stage { Stage }
import ./tally

view Page() {
  <main class="dark">
    <Stage/>
    <header>
      <h1>"Glaze the Winter Tree"</h1>
      for kind in Kind.all {
        <button on.click={play.start(kind)}>{kind.title}</button>
      }
      <tally.Drops/>
    </header>
  </main>
}
