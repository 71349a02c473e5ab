// Where a snapshot stands in time: how long it stands for, and whether it's part of an incident.
// Both depend only on the snapshot before it.
import sql { Row }
import ./chains { CoveredMs }

// How often a collector takes a snapshot, which is at least once an hour.
pub type IntervalMs = Int where 1 <= it <= 3_600_000

pub data Sample { taken_at: Moment, interval_ms: IntervalMs, has_ordinary_waiter: Bool }
pub Sample is Row

// An incident is a snapshot that opens one, and the run of those after it that continue it.
pub type IncidentRole = quiet | opens | continues
pub IncidentRole is Row

pub data Place { covered_ms: CoveredMs, role: IncidentRole }
pub Place is Row { role as "part" }

// A collector may be half an interval late. Any later, and a snapshot was missed.
spec fn is_consecutive(previous: Sample, sample: Sample) -> Bool {
  2 * (sample.taken_at.ms() - previous.taken_at.ms()) <= 3 * sample.interval_ms
}

pub fn place(previous: Sample?, sample: Sample) -> Place {
  require previous is not some(before) or before.taken_at.ms() < sample.taken_at.ms()

  claim never panics
  claim result.covered_ms
    == if previous is some(before) and is_consecutive(before, sample) {
      sample.taken_at.ms() - before.taken_at.ms()
    } else {
      sample.interval_ms
    }

  claim (result.role == :quiet) == not sample.has_ordinary_waiter
  claim (result.role == :continues)
    == (sample.has_ordinary_waiter
      and previous is some(before)
      and before.has_ordinary_waiter
      and is_consecutive(before, sample))

  // No millisecond is counted twice, and a collector's outage isn't counted as waiting.
  claim if previous is some(before) {
    sample.taken_at.ms() - result.covered_ms >= before.taken_at.ms()
  }

  claim result.covered_ms < 2 * sample.interval_ms

  if previous is some(before) {
    gap_ms = sample.taken_at.ms() - before.taken_at.ms()
    if gap_ms <= sample.interval_ms + sample.interval_ms / 2 {
      role = role_of(sample.has_ordinary_waiter, before.has_ordinary_waiter)
      return Place { covered_ms: gap_ms, role }
    }
  }

  Place { covered_ms: sample.interval_ms, role: role_of(sample.has_ordinary_waiter, false) }
}

table role_of(has_ordinary_waiter: Bool, follows_incident: Bool) -> IncidentRole {
  false | _     => :quiet
  true  | false => :opens
  true  | true  => :continues
}
