// The first half of a double click or tap may close a dialog. The second half, its echo, would then
// land on whatever was behind. Stet only drops that for buttons, and not for the picture.
import browser

// A system usually allows half a second for a double click.
const longest_gap = 750ms

// How many pixels the two halves may be apart.
const mouse_slack = 10.0
const finger_slack = 30.0

data Click { dialog: Element, x: F64, y: F64, time: MonotonicTime }

// The latest click or tap in a dialog, or on the backdrop round one, until there's a press
// elsewhere.
var latest: Click? = none

// Whether the latest press came soon after that, and near it.
var is_echo = false

// These capture, so they hear each event before the picture and the controls do.
pub fn listen(page: HTMLElement) {
  page.on_pointerdown(event => {
    slack = if event.pointer_type == "mouse" { mouse_slack } else { finger_slack }
    @is_echo = @latest is some(click)
      and Clock.monotonic() - click.time < longest_gap
      and (event.client_x - click.x).hypot(event.client_y - click.y) <= slack
    if not @is_echo { @latest = none }
    drop_echo(event)
  }, capture: true)

  // A slider goes by these.
  page.on_mousedown(event => drop_echo(event), capture: true)
  page.on_touchstart(event => drop_echo(event), capture: true, passive: false)

  page.on_click(event => {
    if event.detail == 0 { return }  // A key made this one.
    drop_echo(event)
    if not event.default_prevented and event.target_element?.closest("dialog") is some(dialog) {
      @latest = Click { dialog, x: event.client_x, y: event.client_y, time: Clock.monotonic() }
    }
  }, capture: true)
}

// While its dialog is still open, an echo is an ordinary press.
fn drop_echo(event: Event) {
  if @is_echo and @latest is some(click) and not click.dialog.is_connected {
    event.prevent_default()
    event.stop_propagation()
  }
}
