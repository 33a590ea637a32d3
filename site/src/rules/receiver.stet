// The receiver. It is given the wire and its own settings, and never the sender's bytes, so
// whatever it prints has come from its samples.
import ./frame { Received }
import ./settings { Settings }
import ./wire { Wire, falls_at, is_high }

pub data Sample { time: Int, is_high: Bool }

// What follows from one falling edge. If the wire is high again by the middle of the start bit, it
// was a false start, which has that one sample and receives nothing.
pub data Reading { edge: Int, samples: List<Sample>, received: Received? } where samples.size > 0

// The time of its last sample, after which the receiver watches for an edge again.
pub fn Reading.end(self) -> Int { @samples[@samples.size - 1].time }

// Each sample is the wire's level in the middle of a bit, as the receiver's own clock counts from
// the edge, and the byte is decoded from those samples.
pub spec fn is_sampled(reading: Reading, wire: Wire, settings: Settings) -> Bool {
  samples = reading.samples
  bit_time = settings.bit_time()
  are_on_the_wire = every position, sample in samples {
    sample.time == reading.edge + position * bit_time + bit_time / 2
      and sample.is_high == is_high(wire, sample.time)
  }

  are_on_the_wire
    and if samples[0].is_high {
      samples.size == 1 and reading.received is none
    } else {
      samples.size == settings.parity.frame_size
        and reading.received == frame.decode(levels_of(samples), settings.parity)
    }
}

// When the receiver is free to start on a frame, once it has made this many of the readings.
pub spec fn free_at(readings: [Reading], count: Int) -> Int {
  if count == 0 { 0 } else { readings[count - 1].end() + 1 }
}

// Reading `index` starts at the first falling edge that the receiver is free to see.
pub spec fn takes_next_edge(readings: [Reading], index: Int, wire: Wire) -> Bool {
  (from, edge) = (free_at(readings, index), readings[index].edge)
  from <= edge and falls_at(wire, edge) and every time in from..edge { not falls_at(wire, time) }
}

// All that a receiver does: it samples after each edge that it is free to see, and leaves none out.
pub spec fn is_heard(readings: [Reading], wire: Wire, settings: Settings) -> Bool {
  (every reading in readings { is_sampled(reading, wire, settings) })
    and (every index in 0..readings.size { takes_next_edge(readings, index, wire) })
    and every time: Int {
      if time >= free_at(readings, readings.size) { not falls_at(wire, time) }
    }
}

pub fn listen(wire: Wire, settings: Settings) -> List<Reading> {
  claim is_heard(result, wire, settings)
  claim terminates

  var readings = List<Reading>(), free_from = 0
  while wire.next_fall(free_from) is some(edge) {
    invariant 0 <= free_from == free_at(readings, readings.size)
    decreases wire.levels.size * wire.slice_time - free_from

    reading = read_frame(wire, edge, settings)
    free_from = reading.end() + 1
    readings.push(reading)
  }

  readings
}

fn read_frame(wire: Wire, edge: Int, settings: Settings) -> Reading {
  claim result.edge == edge < result.end() and is_sampled(result, wire, settings)

  bit_time = settings.bit_time()
  var samples = List<Sample>()
  for position in 0..settings.parity.frame_size {
    time = edge + position * bit_time + bit_time / 2
    samples.push(Sample { time, is_high: wire.level_at(time) })
  }

  if samples[0].is_high {
    return Reading { edge, samples: [samples[0]], received: none }
  }

  Reading { edge, samples, received: frame.decode(levels_of(samples), settings.parity) }
}

pub fn levels_of(samples: [Sample]) -> List<Bool> { samples.map(sample => sample.is_high) }

// What goes on to the console.
pub fn output_of(readings: [Reading]) -> List<Received> {
  readings.filter_map(reading => reading.received)
}
