// The buttons and the keys, which run the same commands.
import browser
import icons { Icon }
import widgets/shortcuts { Command }
import ./play
import ./sound

pub type Popup = picker | help

pub type Action =
  | left
  | right
  | slant_left
  | slant_right
  | rain
  | cancel
  | undo
  | redo
  | start_over
  | hint
  | follow_hint
  | limits
  | trees
  | sound
  | help

pub const commands: List<Command<Action>> = [
  Command { id: :left, label: "Move left", keys: "left" },
  Command { id: :right, label: "Move right", keys: "right" },
  Command { id: :slant_left, label: "Slant left", keys: "shift+left" },
  Command { id: :slant_right, label: "Slant right", keys: "shift+right" },
  Command { id: :rain, label: "Release a burst", keys: "space" },
  Command { id: :cancel, label: "Cancel a drag", keys: "escape" },
  Command { id: :undo, label: "Undo", keys: "z" },
  Command { id: :redo, label: "Redo", keys: "y" },
  Command { id: :start_over, label: "Start over", keys: "r" },
  Command { id: :hint, label: "Hint", keys: "h" },
  Command { id: :follow_hint, label: "Rain as the hint shows", keys: "enter" },
  Command { id: :limits, label: "Show every limit", keys: "l" },
  Command { id: :trees, label: "Choose a tree", keys: "t" },
  Command { id: :sound, label: "Sound on or off", keys: "m" },
  Command { id: :help, label: "Help", keys: "?" },
]

const stride = 8
const slant_stride = 2

// The second click of a double click comes within this many milliseconds of the first.
const double_click_time = 500.0

pub var popup: Popup? = none
var popup_closed_at: F64? = none
var listener = shortcuts.Listener()

fn open(dialog: Popup) {
  play.drop_grip()
  @popup = dialog
}

pub fn close_popup() {
  @popup = none
  @popup_closed_at = window.performance.now()
}

// This goes by when the press was made, since a busy page may not hear of it until much later.
pub fn was_meant_for_popup(press: PointerEvent) -> Bool {
  @popup_closed_at is some(closed_at) and press.time_stamp < closed_at + double_click_time
}

pub fn run(action: Action) {
  match action {
    :left => steer(-stride, 0)
    :right => steer(stride, 0)
    :slant_left => steer(0, -slant_stride)
    :slant_right => steer(0, slant_stride)
    :rain => play.release()
    :cancel => play.drop_grip()
    :undo => play.undo()
    :redo => play.redo()
    :start_over => play.start_over()
    :hint => play.ask_for_hint()
    :follow_hint => play.follow_hint()
    :limits => play.toggle_limits()
    :trees => {
      play.look_over_trees()
      open(:picker)
    }
    :sound => sound.toggle()
    :help => open(:help)
  }
}

// The focus goes to the stage, so that Space then rains and doesn't press a button.
fn steer(x: Int, slant: Int) {
  play.nudge(x, slant)
  Window.focus("stage")
}

// Space and Enter are left to a button that has the focus. Only steering repeats while a key is
// held, since a stream of bursts would soon snap something.
pub fn press(key: KeyEvent) {
  available =
    commands.filter(command => command.id is not :rain | :follow_hint or key.target_is_self)
  action = @listener.press(key, available) else return
  if not key.repeat or action is :left | :right | :slant_left | :slant_right { run(action) }
}

pub view Buttons() {
  <nav aria-label="Controls">
    <button disabled={not play.can_undo} on.click={run(:undo)}>
      <Icon name={icons.undo_2}/>"Undo"
    </button>
    <button disabled={not play.can_redo} on.click={run(:redo)}>
      <Icon name={icons.redo_2}/>"Redo"
    </button>
    <button disabled={not play.can_start_over} on.click={run(:start_over)}>
      <Icon name={icons.refresh_cw}/>"Start over"
    </button>
    <button disabled={not play.night.takes_more_rain()} on.click={run(:hint)}>
      <Icon name={icons.lightbulb}/>"Hint"
    </button>
    <button aria-pressed={play.shows_all_limits} on.click={run(:limits)}>
      <Icon name={icons.weight}/>"Limits"
    </button>
    <button on.click={run(:trees)}><Icon name={icons.trees}/>"Trees"</button>
    <button aria-pressed={sound.is_on} on.click={run(:sound)}>
      <Icon name={if sound.is_on { icons.volume_2 } else { icons.volume_x }}/>"Sound"
    </button>
    <button on.click={run(:help)}><Icon name={icons.info}/>"Help"</button>
  </nav>
}
