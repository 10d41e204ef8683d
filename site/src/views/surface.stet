// A clear sheet over a chart's rows, which takes drags, pinches, the wheel and keys.
import extra/gestures { Motion }
import ../focus

pub view Surface(label: Str) {
  var pointers = gestures.Pointers.new()

  <div
    class="surface"
    role="application"
    tabindex="0"
    aria-label={label}
    on.pointerdown={if event.button == 0 { @pointers.press(event) }}
    on.pointermove={if @pointers.move(event) is some(motion) { follow(motion, event.width) }}
    on.pointerup={@pointers.lift(event)}
    on.pointercancel={@pointers.cancel(event)}
    on.dblclick={follow(Motion { x: event.x, y: event.y, scale: 4.0 }, event.width)}
    on.wheel={turn_wheel(event)}
    on.keydown={press_key(event)}
  ></div>
}

fn follow(motion: Motion, width: F64) {
  focus.follow((motion.x - motion.dx) / width, motion.x / width, motion.scale)
}

// A plain turn of the wheel is left to scroll the page.
fn turn_wheel(event: PointerEvent) {
  motion = gestures.wheel(event)
  if motion.scale == 1.0 and motion.dx.abs() <= motion.dy.abs() { return }
  event.prevent_default()
  follow(motion, event.width)
}

fn press_key(event: KeyEvent) {
  if event.key is "ArrowUp" | "ArrowDown" { return }
  motion = gestures.key(event, 1.0, 1.0) else return
  event.prevent_default()
  follow(motion, 1.0)
}
