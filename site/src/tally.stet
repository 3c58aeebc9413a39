// The figures that say how the night is going.
import icons { Icon }
import ./play
import ./rules/coat
import ./rules/strain

var pointed_at: Int? = none
var focused: Int? = none

// The berry to ring on the tree. The pointer or the focus has it, whichever came later.
pub live ringed = if @pointed_at is some(berry) { some(berry) } else { @focused }

pub view Score() {
  <section class="score" aria-label="Tonight's tree">
    <div class="title">
      <h2>{play.kind.title}</h2>
      <p>
        "{play.night.bursts.with_noun("burst", "bursts")} · par {play.kind.par}"
        if play.is_hinted { " · " <span class="hinted">"hinted"</span> }
      </p>
    </div>
    <Berries/>
    <Strain/>
    <Drops/>
  </section>
}

// Each berry, with a ring that closes as the ice does.
view Berries() {
  live count = play.night.tree.berries.size

  <div class="berries">
    <ul aria-label="Berries">
      for berry in 0..@count {
        covered = coat.covered_sides(play.night.burden.ice, berry)
        <li class.sealed={play.night.is_sealed(berry)}>
          // Safari only gives a tapped button the focus if it has a tabindex.
          <button
            class="plain"
            tabindex="0"
            aria-label="Show berry {berry + 1}, with {covered} of {coat.sides} sides iced"
            on.pointerenter={@pointed_at = berry}
            on.pointerleave={@pointed_at = none}
            on.focus={
              @focused = berry
              @pointed_at = none
            }
            on.blur={@focused = none}
          >
            <svg
              viewBox="-16 -16 32 32"
              role="img"
              aria-label="{covered} of {coat.sides} sides iced"
            >
              <circle class="fruit" r="8"/>
              <circle class="track" r="13"/>
              <circle
                class="coat"
                r="13"
                pathLength={coat.sides}
                stroke-dasharray="{covered} {coat.sides}"
              />
            </svg>
          </button>
        </li>
      }
    </ul>
    <p>"{play.night.sealed_count()} of {@count} sealed"</p>
  </div>
}

// The branch that has snapped, or else the one that's nearest to it.
view Strain() {
  live headline = strain.headline(play.night.burden)

  <div class="strain {@headline?.level().name else "easy"}">
    if @headline is some(gauge) {
      noun = play.night.tree.branches[gauge.branch].noun()
      (label, figures) = if play.outcome == :lost {
        ("Snapped {noun}", "limit {gauge.limit}")
      } else {
        ("Riskiest {noun}", "{gauge.load} of {gauge.limit}")
      }

      <p>
        <span>{label}</span>
        <b>{figures}<span class="unit">" drops"</span></b>
      </p>
      <div class="bar"><div style.width="{gauge.load * 100 / gauge.limit}%"></div></div>
    } else {
      <p><span>"No ice on the tree"</span></p>
      <div class="bar"></div>
    }
  </div>
}

// Where every drop that has been released is now.
view Drops() {
  <dl class="drops" aria-label="Drops">
    <div><dt>"Falling"</dt><dd>"{play.night.water.size}"</dd></div>
    <div><dt>"On the tree"</dt><dd>"{play.night.burden.ice.size}"</dd></div>
    <div><dt>"On the ground"</dt><dd>"{play.night.ground.size}"</dd></div>
  </dl>
}

pub view Stars(count: Int) {
  <span class="stars" role="img" aria-label="{count} of 3 stars">
    for star in 1..=3 {
      <span class.earned={star <= count}><Icon name={icons.star}/></span>
    }
  </span>
}
