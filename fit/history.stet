// Says which remote times are old, from the latest arrival timestamps of an epoch's requests, and
// which are distant.

import ./geometry { Coordinate }

pub type HistoryLength = Int where it >= 1

// It holds up to `length` arrivals, from the earliest to the latest.
pub type History { length: HistoryLength, arrivals: List<Coordinate> }

pub fn History.new(length: HistoryLength) -> History { History { length, arrivals: [] } }

pub fn History.add(edit self, arrival: Coordinate) {
  @arrivals.insert(@arrivals.partition_point(other => other <= arrival), arrival)
  if @arrivals.size > @length { @arrivals.remove(0) }
}

// The times before this one are old. Returns none if no time is.
pub fn History.old_before(self) -> Coordinate? {
  if @arrivals.size < @length { none } else { @arrivals[0] }
}

// How many one-way messages stand for one request. It's more than come in a minute at ten a second,
// so that they last at least as long as they would between polls.
const group_size = 1000

// Says which remote times are distant, from the epoch's one-way messages. Each group of those
// counts as one arrival, at its earliest timestamp.
pub type Stream { groups: History, earliest: Coordinate, count: Int } where 0 <= count < group_size

pub fn Stream.new(length: HistoryLength) -> Stream {
  Stream { groups: History.new(length), earliest: 0, count: 0 }
}

pub fn Stream.add(edit self, sent: Coordinate) {
  // Otherwise a stale message that's sent again and again would hold every group back.
  if @distant_before() is some(edge) and sent <= edge { return }

  @earliest = if @count == 0 { sent } else { min(@earliest, sent) }
  @count = (@count + 1) % group_size
  if @count == 0 { @groups.add(@earliest) }
}

// The times before this one are distant. Returns none if no time is.
pub fn Stream.distant_before(self) -> Coordinate? { @groups.old_before() }
