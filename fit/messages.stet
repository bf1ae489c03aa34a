// What goes into a fit besides plain points, and what it says of each message.

import ./geometry { Coordinate, Point }

// The arrival is the request's remote timestamp, which is a tick before its floor.
pub data Request { floor: Point, arrival: Coordinate }

// Either some line or path is left, or this is the first point that leaves none. A request gives a
// floor, and a reply or a one-way message gives a ceiling.
pub type Verdict = fits | floor_misfit | ceiling_misfit
