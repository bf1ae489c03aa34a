# clock_drift

Estimates the offset and drift between two clocks from delayed timestamps.
