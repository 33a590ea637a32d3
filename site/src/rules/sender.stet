// The sender, which lays its bytes on the wire as frames, one straight after another.
import ./frame { Role }
import ./settings { Settings, slices_per_bit }
import ./wire { Wire }

// The wire idles for this many bits before the first frame, and again after the last.
pub const idle_bits = 2

// What one bit's time on the wire is spent on. The idle bits are numbered through both ends.
pub type Place = idle(Int) | frame(index: Int, role: Role)

// A glitch inverts one slice of a bit. It is pinned to a place, and not to a time, so that it stays
// on its bit when parity makes the frames longer.
pub data Glitch { place: Place, slice: Int }

pub data Transmission { bytes: List<u8>, settings: Settings, glitches: List<Glitch> = [] }

// The number of the bit that a frame begins with.
pub fn Transmission.frame_start(self, index: Int) -> Int {
  idle_bits + index * @settings.parity.frame_size
}

pub fn Transmission.bit_count(self) -> Int { @frame_start(@bytes.size) + idle_bits }

pub fn Transmission.place_of(self, bit: Int) -> Place {
  frame_size = @settings.parity.frame_size
  if bit < idle_bits { return :idle(bit) }
  if bit >= @frame_start(@bytes.size) { return :idle(bit - @bytes.size * frame_size) }
  offset = bit - idle_bits
  :frame(offset / frame_size, frame.role_at(offset % frame_size, @settings.parity))
}

// The level that the sender drives during a bit, whatever a glitch then does to it.
pub fn Transmission.intended_level(self, bit: Int) -> Bool {
  match @place_of(bit) {
    :idle(_) => true
    :frame(index, role) => frame.level_for(role, @bytes[index], @settings.parity)
  }
}

fn Transmission.glitch_for(self, slice: Int) -> Glitch {
  Glitch { place: @place_of(slice / slices_per_bit), slice: slice % slices_per_bit }
}

pub fn Transmission.slice_count(self) -> Int { @bit_count() * slices_per_bit }

pub fn Transmission.is_glitched(self, slice: Int) -> Bool { @glitches.has(@glitch_for(slice)) }

// The glitches with one added at this slice, or without the one that is there.
pub fn Transmission.glitches_toggled_at(self, slice: Int) -> List<Glitch> {
  require 0 <= slice < @slice_count()

  glitch = @glitch_for(slice)
  if @glitches.has(glitch) {
    @glitches.filter(other => other != glitch)
  } else {
    @glitches + [glitch]
  }
}

pub fn Transmission.wire(self) -> Wire {
  claim result.slice_time == @settings.slice_time() and result.levels.size == @slice_count()
  claim every slice, level in result.levels {
    level == (@intended_level(slice / slices_per_bit) != @is_glitched(slice))
  }

  var levels = List<Bool>()
  for slice in 0..@slice_count() {
    levels.push(@intended_level(slice / slices_per_bit) != @is_glitched(slice))
  }

  Wire { slice_time: @settings.slice_time(), levels }
}
