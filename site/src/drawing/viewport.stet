// The part of the bench that's in view, and what the pointer and the keys do there.
import extra/gestures { Motion, Placement, Pointers }
import ../bench
import ../drag { Spot }
import ../rules/plan { Named }
import ./camera { Camera, Frame }

// A phone gets a smaller frame, so that its labels can still be read.
const phone = "screen and (max-width: 640px)"
var is_on_phone = Window.matches_media(phone)

pub live frame = if @is_on_phone {
  Frame { width: 400.0, height: 400.0, margin: 44.0 }
} else {
  Frame { width: 1000.0, height: 600.0, margin: 56.0 }
}

task watch_window {
  loop {
    await Window.wait_for(["resize"])
    if @is_on_phone != Window.matches_media(phone) {
      @is_on_phone = not @is_on_phone
      fit()
    }
  }
}

// It's none until the person pans or zooms.
var chosen_camera: Camera? = none

// The camera is fitted to the saved plan, so it doesn't move under a coil that's being dragged.
var last_fit = Camera.fitting(bench.saved_plan, @frame)
live fitted = @last_fit.refitted(bench.saved_plan, @frame)
pub live camera = @chosen_camera else @fitted

task remember_fit {
  restart on @fitted

  @last_fit = @fitted
}

var pointers = Pointers.new()

// A coil hears a press first, and leaves itself here for the drawing, which knows where it was.
var pressed_coil: Named? = none
var dragging_pointer = 0

pub fn press_coil(named: Named) { @pressed_coil = named }

pub fn press(event: PointerEvent) {
  coil = @pressed_coil.take()
  if event.button != 0 or (bench.is_dragging and event.id != @dragging_pointer) { return }
  if coil is some(named) {
    @dragging_pointer = event.id
    bench.begin_drag(named, spot_under(event))
  } else {
    @pointers.press(event)
  }
}

pub fn move(event: PointerEvent) {
  if is_holding_a_coil(event) {
    bench.continue_drag(spot_under(event), slack: 3.0 * units_per_pixel(event) / @camera.scale)
  } else if @pointers.move(event) is some(motion) {
    follow(motion, units_per_pixel(event))
  }
}

pub fn lift(event: PointerEvent) {
  if is_holding_a_coil(event) { bench.finish_drag() }
  @pointers.lift(event)
}

pub fn cancel(event: PointerEvent) {
  if is_holding_a_coil(event) { bench.cancel_drag() }
  @pointers.cancel(event)
}

// The wheel alone is left to scroll the page.
pub fn turn_wheel(event: PointerEvent) {
  if not event.ctrl and not event.meta { return }
  event.prevent_default()
  follow(gestures.wheel(event), units_per_pixel(event))
}

// The arrows pan, + and - zoom, and 0 shows everything.
pub fn press_key(event: KeyEvent) {
  motion = gestures.key(event, @frame.width, @frame.height) else return
  event.prevent_default()
  if motion.scale == 0.0 { fit() } else { follow(motion, 1.0) }
}

pub fn zoom(factor: F64) {
  follow(Motion { x: @frame.width / 2.0, y: @frame.height / 2.0, scale: factor }, 1.0)
}

pub fn fit() {
  @chosen_camera = none
  @last_fit = Camera.fitting(bench.saved_plan, @frame)
}

fn is_holding_a_coil(event: PointerEvent) -> Bool {
  bench.is_dragging and event.id == @dragging_pointer
}

fn units_per_pixel(event: PointerEvent) -> F64 { @frame.width / max(event.width, 1.0) }

fn spot_under(event: PointerEvent) -> Spot {
  units = units_per_pixel(event)
  Spot { z: @camera.z_at(event.x * units), y: @camera.height_at(event.y * units) }
}

fn follow(motion: Motion, units: F64) {
  Motion { x, y, dx, dy, .. } = motion
  in_frame = Motion { ..motion, x: x * units, y: y * units, dx: dx * units, dy: dy * units }
  var place = Placement { x: @camera.x, y: @camera.y, scale: @camera.scale }
  place.follow(in_frame, min_scale: 0.02, max_scale: 200.0)
  @chosen_camera = Camera { x: place.x, y: place.y, scale: place.scale }
}
