// The dialog that explains the game.
import icons { Icon }
import widgets/dialog
import widgets/shortcuts
import ./controls
import ./rules/aim { burst_size }
import ./rules/coat

pub view Help(on.close) {
  <dialog.Dialog class="help" aria-label="How to play" on.close={on.close()}>
    <div class="heading">
      <h2>"How to play"</h2>
      <button class="ghost icon" aria-label="Close" on.click={on.close()}>
        <Icon name={icons.x}/>
      </button>
    </div>
    <ul>
      <li>
        <b>"Rain. "</b>
        "Click or tap to release {burst_size} drops. To slant them, hold and drag sideways first. "
        "They bounce, cling, run down the twigs, and turn white as they're about to freeze."
      </li>
      <li>
        <b>"Seal every berry. "</b>
        "It takes {coat.sides} drops to close the ice round one. A berry catches the drops "
        "that hit it, and those that pass its stalk."
      </li>
      <li>
        <b>"Build with the ice. "</b>
        "A long icicle leads water off its twig and drips it below. Weight bends a branch "
        "out of the way."
      </li>
      <li>
        <b>"Snap nothing. "</b>
        "A branch carries its own ice and all of its twigs'. One that's tagged 12/20 carries "
        "12 drops, can hold 20, and snaps at 21. The tags and their colors don't count falling "
        "drops, so let the rain freeze before you trust them."
      </li>
      <li>
        <b>"Stuck? "</b>
        "Hint finds the safe burst that ices the most sides of berries, and Rain here releases "
        "it. Once you've seen a hint, used or not, the night is hinted: it earns one star, and no "
        "best score. Undo doesn't change that, but Start over begins an unhinted night."
      </li>
      <li>
        <b>"See the sunrise. "</b>
        "Finish in par for three stars. Undo costs nothing, and a half-done tree waits in Trees."
      </li>
    </ul>
    <shortcuts.Sheet commands={controls.commands}/>
  </dialog.Dialog>
}
