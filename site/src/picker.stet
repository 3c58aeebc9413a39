// The dialog in which to choose a tree.
import browser
import icons { Icon }
import widgets/dialog
import ./paint/portrait
import ./play
import ./rules/orchard { Kind }
import ./rules/records
import ./saved
import ./tally

pub view Picker(on.close) {
  <dialog.Dialog class="picker" aria-label="Choose a tree" on.close={on.close()}>
    <div class="heading">
      <h2>"Choose a tree"</h2>
      <button class="ghost icon" aria-label="Close" on.click={on.close()}>
        <Icon name={icons.x}/>
      </button>
    </div>
    <div class="trees">
      for kind in Kind.all {
        <Choice
          kind={kind}
          on.choose={
            // Choosing the tree that's in play only goes back to it.
            if kind != play.kind { play.choose(kind) }
            on.close()
          }
        />
      }
    </div>
  </dialog.Dialog>
}

// A canvas comes back blank, with a fresh pen, after the browser's graphics have been reset.
fn keep_painted(canvas: HTMLCanvasElement, kind: Kind, is_glazed: Bool) {
  pen = canvas.get_context("2d") else return
  portrait.paint(pen, kind, is_glazed)
  canvas.on_contextrestored(_ => portrait.paint(pen, kind, is_glazed))
}

view Choice(kind: Kind, on.choose) {
  live best = saved.records.best(kind)
  live is_glazed = saved.records.is_glazed(kind)

  <button
    class="plain"
    aria-current={kind == play.kind}
    autofocus={kind == play.kind}
    on.click={on.choose()}
  >
    <canvas
      key={@is_glazed}
      width={portrait.width}
      height={portrait.height}
      aria-hidden="true"
      on.mount={keep_painted(element, kind, @is_glazed)}
    ></canvas>
    <b>{kind.title}</b>
    if @best is some(bursts) {
      <small>
        <tally.Stars count={records.stars(kind, bursts)}/>"Best {bursts} · par {kind.par}"
      </small>
    } else if @is_glazed {
      <small><tally.Stars count={records.hinted_stars}/>"Glazed with hints"</small>
    } else {
      <small>"{kind.berry_count()} berries · par {kind.par}"</small>
    }
    if play.progress(kind) is some(words) { <small class="progress">{words}</small> }
  </button>
}
