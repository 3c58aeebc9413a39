// The figures that say how the night is going.
import ./play

// Where every drop that has left the cloud is now.
pub view Drops() {
  <dl class="drops" aria-label="Drops">
    <div><dt>"Falling"</dt><dd>"{play.night.water.size}"</dd></div>
    <div><dt>"On the tree"</dt><dd>"{play.night.burden.ice.size}"</dd></div>
    <div><dt>"On the ground"</dt><dd>"{play.night.ground.size}"</dd></div>
  </dl>
}
