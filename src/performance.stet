// One entry in the schedule.
import ./wind { Minute }

// It includes the moments at which it starts and ends.
pub data Performance { name: Text, start: Minute, end: Minute } where start < end
