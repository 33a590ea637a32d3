// How much room a scope has. Drawings are laid out for that width, so that their text keeps its
// size on a phone. It needn't be exact, since they stretch to fit.

const widest_scope = 1000
const narrowest_scope = 280
const phone_width = 640

var window_width = Window.size().0

pub live is_phone = @window_width <= phone_width
live margins = if @is_phone { 32 } else { 80 }
pub live scope_width = F64((@window_width - @margins).clamp(narrowest_scope, widest_scope))

task follow_window {
  loop {
    await Window.wait_for(["resize"])
    @window_width = Window.size().0
  }
}
