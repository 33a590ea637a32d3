const bits_per_second = 8.0

// A hidden tab gets no frames, so a longer gap than this counts as a pause.
const longest_frame_ms = 250.0

// A playhead that crosses this many bits in slow motion.
pub helper playback(bit_count: Int) {
  // How many bits it has crossed, or none while it isn't playing.
  pub var position: F64? = none

  pub fn toggle() {
    @position = if @position is none { 0.0 } else { none }
  }

  task advance {
    run while @position is not none

    var last_frame = await Window.next_frame()
    loop {
      now = await Window.next_frame()
      crossed = @position else return
      next = crossed + min(now - last_frame, longest_frame_ms) / 1000.0 * bits_per_second
      last_frame = now
      @position = if next < F64(bit_count) { next } else { none }
    }
  }
}
