// Says which remote times are old, from the latest arrival timestamps of an epoch's requests.

import ./geometry { Coordinate }

pub type Count = Int where it >= 1

// It holds up to `length` arrivals, from the earliest to the latest.
pub type History { length: Count, arrivals: List<Coordinate> }

pub fn History.new(length: Count) -> History { History { length, arrivals: [] } }

pub fn History.add(edit self, arrival: Coordinate) {
  @arrivals.insert(@arrivals.partition_point(other => other <= arrival), arrival)
  if @arrivals.size > @length { @arrivals.remove(0) }
}

// The times before this one are old. Returns none if no time is.
pub fn History.horizon(self) -> Coordinate? {
  if @arrivals.size < @length { none } else { @arrivals[0] }
}
