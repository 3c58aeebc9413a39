// What the page has to say: a tip or a hint while there's play, and then how the night ended.
import icons { Icon }
import ./controls
import ./play
import ./rules/aim { burst_size }
import ./rules/hint
import ./rules/strain
import ./search
import ./tally

pub view Advice() {
  <section class="advice {play.outcome.name}" class.hint={play.hinting is :shown(_)} role="status">
    match play.outcome {
      :lost => <Snapped/>
      :won => <Sunrise/>
      :playing => <Guidance/>
    }
  </section>
}

view Guidance() {
  match play.hinting {
    :off => <p>{tip()}</p>
    :looking => {
      <p>"Looking for a way…"</p>
      <progress aria-label="Aims tried" max={hint.aims.size} value={search.tried}></progress>
    }
    :no_way => <p>"I found no safe burst that ices a berry. Try Undo."</p>
    :shown(found) => {
      <p>
        "This burst ices {found.sides.size.with_noun("more side", "more sides")}, and snaps nothing."
      </p>
      <div class="choices">
        <button class="primary" on.click={controls.run(:follow_hint)}>"Rain here"</button>
      </div>
    }
  }
}

fn tip() -> Text {
  if play.has_caught_up { return "This night went on in another tab." }
  night = play.night
  if night.is_glazed() {
    return "Every berry is sealed. Now the last drops have to freeze…"
  }

  if strain.tightest(night.burden) is some(gauge) and gauge.level() == :critical {
    noun = night.tree.branches[gauge.branch].noun()
    return "Careful. One more burst could snap the {noun} that's tagged {gauge.load}/{gauge.limit}."
  }

  if night.water.size > burst_size {
    return "Let the rain freeze. The tags don't count falling drops."
  }

  if night.bursts == 0 { return play.kind.hint() }
  match night.bursts / 3 % 3 {
    0 => "A tag shows the drops that a branch carries, and the most that it can."
    1 => "A long icicle leads the water off its twig, and drips it straight down."
    else => "Ice bends a branch, which can open a way to whatever is below."
  }
}

view Sunrise() {
  bursts = play.night.bursts.with_noun("burst", "bursts")

  <h2>"Sunrise"<tally.Stars count={play.stars}/></h2>
  if play.is_hinted {
    <p>"You glazed every berry in {bursts}. Hints were used."</p>
  } else {
    <p>"You glazed every berry in {bursts}, and the tree is whole."</p>
  }
  <div class="choices">
    if play.kind.next() is some(next) {
      <button class="primary" on.click={play.choose(next)}>
        "Next tree"<Icon name={icons.arrow_right}/>
      </button>
    } else {
      <button class="primary" on.click={controls.run(:trees)}>"See all your trees"</button>
    }
  </div>
}

view Snapped() {
  broken = play.night.tree.branches[play.night.burden.snapped.first() else return]

  <h2>"The {broken.noun()} snapped"</h2>
  <p>"It could carry {broken.limit} drops, and the ice came to {broken.limit + 1}."</p>
  <div class="choices">
    <button class="primary" on.click={play.undo()}>
      <Icon name={icons.undo_2}/>"Take it back"
    </button>
  </div>
}
