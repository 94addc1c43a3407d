// One measurement of the feed, whether it comes from a collector or from the simulation.
import ./rack { Watts }

// A server that shares the feed, but isn't in the rack.
pub data Unlisted { name: Text, watts: Watts }

pub data Reading {
  // The draw of each device in the rack's order, or none for one that's left out.
  reports: List<Watts?>,
  // These count toward the total, though none of them can be throttled.
  unlisted: List<Unlisted> = [],
  // The number of the first line that's neither good nor blank.
  first_skipped: Int? = none,
  // The number of the first such line that isn't a rack device's.
  first_stray: Int? = none,
}

// Returns a clean reading, which leaves no device out.
pub fn Reading.of_draws(draws: [Watts]) -> Reading {
  Reading { reports: draws.map(draw => some(draw)) }
}

// A stray line may hide any draw, so the headroom can't be trusted.
pub fn Reading.holds_back(self) -> Bool { @first_stray is not none }

pub spec fn watts_of(servers: [Unlisted]) -> Int { servers.sum(server => Int(server.watts)) }

pub spec fn is_clean(reading: Reading) -> Bool {
  reading.first_skipped is none
    and reading.first_stray is none
    and reading.unlisted.is_empty()
    and every report in reading.reports { report is not none }
}
