// The oscilloscope's screen, and the strips that are drawn on it.
import ./axis { Axis }
import ./viewport

// It scrolls sideways if a strip is too long for it.
pub view Screen(children: view(), ...div) {<div class="screen" ...>children()</div>}

// A close-up fills the screen with this many bits, and is magnified where there is room.
pub fn close_up_bit_width(bits: Int) -> F64 { viewport.scope_width / @close_up_zoom / F64(bits) }

pub live close_up_zoom = (viewport.scope_width / 700.0).clamp(1.0, 1.3)

pub view Strip(axis: Axis, height: Int = 200, zoom: F64 = 1.0, children: view(), ...svg) {
  <svg
    viewBox="0 0 {axis.width()} {height}"
    style.width="{axis.width() * zoom / viewport.scope_width * 100.0}%"
    ...
  >
    children()
  </svg>
}
