// A region's plans and one storm, put together for working out where the calls go. A center, and
// the area that it serves, both go by the center's position in the scenario.

pub type Calls = Int where 0 <= it <= 10_000_000
pub type Seconds = Int where 1 <= it <= 86_400

// The longest list that a plan may have.
pub const max_backups = 20

pub data Center {
  capacity: Calls,
  // How long a call that isn't answered here rings before it reaches the next center.
  ring_seconds: Seconds,
  backups: List<Size>,
  // For each area, whether this center can dispatch for it.
  dispatches_for: List<Bool>,
  // The storm's calls from this center's own area.
  offered: Calls,
  is_closed: Bool,
  // The storm's figure, if it leaves the center short-handed.
  reduced_to: Calls? = none,
}

pub data Scenario {
  centers: List<Center>,
  // Callers hang up rather than ring for longer than this. If it's none, they never do.
  max_ring_seconds: Seconds? = none,
}

// How many calls the center can answer in this storm. A storm never adds desks.
pub fn Center.room(self) -> Calls {
  if @is_closed { 0 } else { min(@capacity, @reduced_to else @capacity) }
}
