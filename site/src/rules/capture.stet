// One message, sent and received. Every figure draws a Capture, so its trace, its samples and its
// console can't come from different signals.
import ./agreement
import ./frame { Received, bytes_of }
import ./glyphs { Glyph }
import ./receiver { Reading }
import ./sender { Place, Transmission }
import ./settings { Settings }
import ./wire { Wire }

part proofs/capture

pub type Capture {
  pub readonly sent: Transmission,
  pub readonly listening: Settings,
  pub readonly wire: Wire,
  pub readonly readings: List<Reading>,
}
  claim receiver.is_heard(@readings, @wire, @listening)

// A character on the console, for the received bytes from `from` up to `to`. A real receiver knows
// `is_flagged`, but only we know `is_wrong`.
pub data Printed { text: Text, from: Int, to: Int, is_wrong: Bool, is_flagged: Bool }

pub fn Capture.new(sent: Transmission, listening: Settings) -> Capture {
  claim result.sent == sent and result.listening == listening and result.wire == sent.wire()
  claim result.readings == receiver.listen(result.wire, listening)
  claim terminates

  wire = sent.wire()
  Capture { sent, listening, readings: receiver.listen(wire, listening), wire }
}

pub fn Capture.output(self) -> List<Received> { receiver.output_of(@readings) }

pub fn Capture.has_same_bytes(self) -> Bool { bytes_of(@output()) == @sent.bytes }

// What the sender was doing at this time.
fn Capture.place_at(self, time: Int) -> Place { @sent.place_of(@bit_at(time)) }

fn Capture.bit_at(self, time: Int) -> Int { time / @sent.settings.bit_time() }

pub fn Capture.is_glitched_at(self, time: Int) -> Bool {
  @sent.is_glitched(time / @wire.slice_time)
}

// How many of the sender's bits it takes to show everything, since a slow receiver runs on late.
pub fn Capture.bit_count(self) -> Int {
  claim result >= @sent.bit_count()
  claim every reading in @readings {
    every sample in reading.samples { 0 <= sample.time / @sent.settings.bit_time() < result }
  } by {
    the_last_sample_is_the_latest(@readings, @wire, @listening, @readings.size)
  }

  last = @readings.last() else return @sent.bit_count()
  max(@sent.bit_count(), @bit_at(last.end() + @listening.bit_time() / 2 - 1) + 1)
}

// Whether a sample has missed the bit that the receiver takes it for. It may have drifted, or been
// counted from a fall that was no start bit, or the two ends may disagree about parity.
pub fn Capture.has_strayed(self, reading: Reading, position: Int) -> Bool {
  :frame(index, _) = @place_at(reading.samples[0].time) else return true
  meant = Place.frame(index, frame.role_at(position, @listening.parity))
  @place_at(reading.samples[position].time) != meant
}

// Whether a reading received the message's byte `index`, and that byte was being sent halfway
// through it. Halfway is the sixth of its ten or eleven samples.
pub spec fn is_reading_of(capture: Capture, reading: Reading, index: Int) -> Bool {
  halfway = reading.edge + 5 * capture.listening.bit_time() + capture.listening.bit_time() / 2
  bit = halfway / capture.sent.settings.bit_time() - sender.idle_bits
  frame_size = capture.sent.settings.parity.frame_size
  reading.received is some(received)
    and capture.sent.bytes.get(index) == received.byte
    and index * frame_size <= bit < (index + 1) * frame_size
}

// The rule for green. Glitches can make a receiver start late and still get the whole message.
pub spec fn arrived_intact(capture: Capture, reading: Reading) -> Bool {
  message = capture.sent.bytes
  reading.received is not none
    and (bytes_of(receiver.output_of(capture.readings)) == message
      or any index in 0..message.size { is_reading_of(capture, reading, index) })
}

// The index of the byte that was being sent halfway through a reading, if that is what it received.
fn Capture.byte_matched_by(self, reading: Reading) -> Int? {
  claim if @readings.has(reading) {
    every index: Int { (result == index) == is_reading_of(self, reading, index) }
  }

  received = try reading.received
  middle = reading.samples[reading.samples.size / 2]
  :frame(index, _) = @place_at(middle.time) else return none
  if @sent.bytes[index] == received.byte { index } else { none }
}

pub fn Capture.is_intact(self, reading: Reading) -> Bool {
  claim if @readings.has(reading) { result == arrived_intact(self, reading) }

  reading.received is not none and (@byte_matched_by(reading) is not none or @has_same_bytes())
}

// How many of the message's bytes arrived intact. One that was read twice counts once.
pub fn Capture.intact_count(self) -> Int {
  claim result == range_list(0, @sent.bytes.size).count(
    index => @has_same_bytes() or any reading in @readings { is_reading_of(self, reading, index) }
  )

  if @has_same_bytes() { return @sent.bytes.size }
  matched = @readings.filter_map(reading => @byte_matched_by(reading))
  List.filled_by(@sent.bytes.size, index => index).count(index => matched.has(index))
}

// A character is its bytes' labels, or it may be their text unless it's wrong. So garbage is never
// blank, and never moves other text. A character is flagged if any of its bytes is.
pub spec fn shows(printed: Printed, output: [Received]) -> Bool {
  if not (0 <= printed.from < printed.to <= output.size) { return false }
  own = output[printed.from..printed.to]
  bytes = bytes_of(own)
  is_text = printed.text.bytes == bytes and not printed.is_wrong
  (is_text or printed.text == bytes.map(glyphs.label).join(""))
    and printed.is_flagged
      == any received in own { received.has_parity_error or received.has_framing_error }
}

// Each byte of the output is shown by just one character, in order, and nothing else is printed.
pub spec fn shows_all(printout: [Printed], output: [Received]) -> Bool {
  (every i, printed in printout {
    printed.from == if i == 0 { 0 } else { printout[i - 1].to }
  })
    and (printout.last()?.to else 0) == output.size
    and every printed in printout { shows(printed, output) }
}

// `frames` has the reading that each byte of the output came from.
pub spec fn is_colored_right(capture: Capture, printed: Printed, frames: [Reading]) -> Bool {
  printed.is_wrong != every i in printed.from..printed.to {
    frames.get(i) is some(reading) and arrived_intact(capture, reading)
  }
}

// What the console has printed by the time `until`, or in the end.
pub fn Capture.printout(self, until: Int? = none) -> List<Printed> {
  claim terminates
  claim if until is none { shows_all(result, @output()) }
  claim if until is some(time) {
    shows_all(result, receiver.output_of(@readings.filter(reading => reading.end() <= time)))
  }

  // However the bytes got here, the colors agree with "Every byte arrived intact."
  claim if until is none and @has_same_bytes() {
    (every printed in result { not printed.is_wrong })
      and if is_utf8(@sent.bytes) { text_of(result) == @sent.bytes }
  }

  // A character is green just when all of its bytes are intact, in slow motion too.
  spec frames = @readings.filter(
    reading => reading.received is not none and reading.end() <= (until else Int.max_value())
  )
  claim every printed in result { is_colored_right(self, printed, frames) }

  @print(@frames_by(until else Int.max_value()))
}

pub spec fn text_of(printout: [Printed]) -> [u8] {
  printout.flat_map(printed => printed.text.bytes)
}

// From the keyboard to the console. `keeps_up` holds whenever the settings match.
pub proof fn an_intact_message_prints_as_typed(sent: Transmission, listening: Settings) {
  require sent.glitches.is_empty() and agreement.keeps_up(sent.settings, listening)
  claim if Capture(sent, listening) returns capture and capture.printout() returns printout {
    (every printed in printout { not printed.is_wrong and not printed.is_flagged })
      and if is_utf8(sent.bytes) { text_of(printout) == sent.bytes }
  }

  if Capture(sent, listening) returns capture {
    agreement.close_clocks_reproduce_every_byte(sent, listening)
    prove bytes_of(capture.output()) == sent.bytes
  }
}

// The readings that have delivered a byte by this time.
fn Capture.frames_by(self, now: Int) -> List<Reading> {
  claim receiver.output_of(result)
    == receiver.output_of(@readings.filter(reading => reading.end() <= now))
  claim if now == Int.max_value() { receiver.output_of(result) == @output() }

  proof false_starts_add_nothing(@readings, now)
  @readings.filter(reading => reading.received is not none and reading.end() <= now)
}

fn Capture.print(self, frames: [Reading]) -> List<Printed> {
  spec all_bytes = bytes_of(receiver.output_of(frames))
  proved require every reading in frames { reading.received is not none }
  proved require every reading in frames { @readings.has(reading) }
  claim shows_all(result, receiver.output_of(frames))
  claim every printed in result { is_colored_right(self, printed, frames) }
  claim if @has_same_bytes() {
    (every printed in result { not printed.is_wrong })
      and if is_utf8(all_bytes) { text_of(result) == all_bytes }
  } by {
    pieces_spell_the_whole(result, all_bytes)
  }

  proof each_frame_gives_a_byte(frames)
  output = receiver.output_of(frames)
  bytes = bytes_of(output)
  glyphs.glyphs_of(bytes).map(glyph => {
    is_wrong = frames[glyph.from..glyph.to].any(reading => not @is_intact(reading))
    print_glyph(glyph, output, is_wrong)
  })
}

fn print_glyph(glyph: Glyph, output: [Received], is_wrong: Bool) -> Printed {
  claim result.from == glyph.from and result.to == glyph.to and result.is_wrong == is_wrong
  claim is_wrong or result.text == glyph.text
  claim if glyphs.stands_for(glyph, bytes_of(output)) { shows(result, output) }

  (from, to) = (glyph.from, glyph.to)
  bytes = bytes_of(output[from..to])

  // Garbage is shown a byte at a time, as the scope labels it, even where it's valid UTF-8.
  text = if is_wrong { bytes.map(glyphs.label).join("") } else { glyph.text }
  is_flagged = output[from..to].any(received => received.is_flagged())
  Printed { text, from, to, is_wrong, is_flagged }
}
