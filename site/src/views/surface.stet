// A clear sheet over a chart's rows, which takes drags, pinches, the wheel and keys.
import extra/gestures { Motion }
import ../chart/shapes { percent }
import ../focus

// Enter taps the middle of the time that's shown, in no row.
pub data Tap { at: Int, row: Int? }

pub view Surface(label: Str, rows: Int, on.tap: Tap) {
  var pointers = gestures.Pointers.new()

  <div
    class="surface"
    role="application"
    tabindex="0"
    aria-label={label}
    on.pointerdown={if event.button == 0 { @pointers.press(event) }}
    on.pointermove={if @pointers.move(event) is some(motion) { pan_and_zoom(motion, event.width) }}
    on.pointerup={if @pointers.lift(event) and rows > 0 { on.tap(tap_of(event, rows)) }}
    on.pointercancel={@pointers.cancel(event)}
    on.dblclick={pan_and_zoom(Motion { x: event.x, y: event.y, scale: 4.0 }, event.width)}
    on.wheel={turn_wheel(event)}
    on.keydown={press_key(event)}
    on.keydown.enter={on.tap(Tap { at: focus.shown.time_at(0.5), row: none })}
  >
    if focus.shown.has(focus.cursor.at) {
      <div class="cursor" style.left="{percent(focus.shown, focus.cursor.at)}%"></div>
    }
  </div>
}

fn tap_of(event: PointerEvent, rows: Int) -> Tap {
  row = (event.y / event.height * F64(rows)).floor().to_int_clamped(0, rows - 1)
  Tap { at: focus.shown.time_at(event.x / event.width), row }
}

fn pan_and_zoom(motion: Motion, width: F64) {
  focus.pan_and_zoom((motion.x - motion.dx) / width, motion.x / width, motion.scale)
}

// A plain turn of the wheel is left to scroll the page.
fn turn_wheel(event: PointerEvent) {
  motion = gestures.wheel(event)
  if motion.scale == 1.0 and motion.dx.abs() <= motion.dy.abs() { return }
  event.prevent_default()
  pan_and_zoom(motion, event.width)
}

fn press_key(event: KeyEvent) {
  if event.key is "ArrowUp" | "ArrowDown" { return }
  motion = gestures.key(event, 1.0, 1.0) else return
  event.prevent_default()
  pan_and_zoom(motion, 1.0)
}
