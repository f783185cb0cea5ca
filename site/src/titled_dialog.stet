import icons { Icon }
import widgets/dialog

const double_press_ms = 500.0
const double_press_pixels = 16.0

data Press { x: F64, y: F64, time_stamp: F64 }

var last_press: Press? = none

// The first half of a double click or tap may close a dialog, and leave the second to land on
// whatever was beneath it. Stet only keeps that from a button.
pub fn repeats_dialog_press(event: PointerEvent) -> Bool {
  first = @last_press else return false
  event.time_stamp - first.time_stamp < double_press_ms
    and (event.client_x - first.x).hypot(event.client_y - first.y) < double_press_pixels
}

fn note_press(event: PointerEvent) {
  @last_press = Press { x: event.client_x, y: event.client_y, time_stamp: event.time_stamp }
}

pub view TitledDialog(title: Str, children: view(), on.close) {
  <dialog.Dialog
    class="titled"
    aria-label={title}
    on.pointerdown={note_press(event)}
    on.close={on.close()}
  >
    <header>
      <h2>{title}</h2>
      <button class="icon ghost" aria-label="Close" on.click={on.close()}>
        <Icon name={icons.x}/>
      </button>
    </header>
    children()
  </dialog.Dialog>
}
