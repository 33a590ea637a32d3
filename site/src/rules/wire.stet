// The signal on the wire. It knows nothing of bytes or settings, and it is all that a receiver
// gets. The receiver samples it by `level_at`, and the page draws it by `runs`.

// One level for each slice of time, from time 0. Before and after those, the wire rests high.
pub data Wire { slice_time: Int, levels: List<Bool> }
  where slice_time > 0 and levels.size * slice_time <= Int.max_value()

// A stretch of slices that all have one level. `to` is the first slice after it.
pub data Run { from: Int, to: Int, is_high: Bool }

pub fn Wire.slice_level(self, slice: Int) -> Bool {
  if 0 <= slice < @levels.size { @levels[slice] } else { true }
}

// At the very tick of an edge, this is the new level.
pub fn Wire.level_at(self, time: Int) -> Bool { @slice_level(time.floor_div(@slice_time)) }

pub spec fn is_high(wire: Wire, time: Int) -> Bool {
  slice = time.floor_div(wire.slice_time)
  not (0 <= slice < wire.levels.size) or wire.levels[slice]
}

pub spec fn falls_at(wire: Wire, time: Int) -> Bool {
  is_high(wire, time - 1) and not is_high(wire, time)
}

// The time of the first falling edge at or after `from`.
pub fn Wire.next_fall(self, from: Int) -> Int? {
  require from >= 0
  claim if result is some(edge) { edge >= from and falls_at(self, edge) }
  claim every time: Int {
    if time >= from and falls_at(self, time) { result is some(edge) and edge <= time }
  }

  for slice in from.ceil_div(@slice_time)..@levels.size {
    if @slice_level(slice - 1) and not @slice_level(slice) { return slice * @slice_time }
  }

  none
}

// The flat stretches to draw for these slices.
pub fn Wire.runs(self, from: Int, to: Int) -> List<Run> {
  require from < to

  // They leave no gap, and each has the level that a sample would read at any time within it.
  claim result.size > 0 and result[0].from == from and result[result.size - 1].to == to
  claim every i in 1..result.size { result[i].from == result[i - 1].to }
  claim every run in result {
    run.from < run.to and every time in run.from * @slice_time..run.to * @slice_time {
      is_high(self, time) == run.is_high
    }
  }

  var runs = List<Run>(), start = from
  for slice in from + 1..to {
    if @slice_level(slice) != @slice_level(start) {
      runs.push(Run { from: start, to: slice, is_high: @slice_level(start) })
      start = slice
    }
  }

  runs.push(Run { from: start, to, is_high: @slice_level(start) })
  runs
}
