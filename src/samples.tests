// Scenarios for tests, both written out and generated.
import random
import ./scenario { Calls, Center, Scenario, Seconds }

const max_centers = 6

pub const codes: List<Text> = "abcdefghijklmnopqrstuvwxyz".char_list().map(letter => "{letter}")

// A center that rings for 10 seconds, and dispatches for every area that isn't in `not_for`.
pub fn center(
  capacity: Calls = 0,
  offered: Calls = 0,
  backups: [Size] = [],
  not_for: [Size] = [],
  is_closed: Bool = false,
) -> Center {
  dispatches_for = List.filled_by(max_centers, area => not not_for.has(area))
  Center { capacity, offered, backups: copy backups, dispatches_for, is_closed, ring_seconds: 10 }
}

// The most that a generated region has of each thing.
pub data Limits {
  centers: Int = max_centers,
  backups: Int = 3,
  capacity: Int = 15,
  offered: Int = 11,
  max_ring_seconds: Int = 8,
}

// A region in which loops, ties, closures and competition for desks are all common.
pub fn generated(seed: u64, most: Limits = Limits {}) -> Scenario {
  var rng = random.new(seed), centers = List<Center>()
  size = rng.below(most.centers + 1)
  for own in 0..size {
    var backups = List.filled_by(size, other => Size(other)).filter(other => other != own)
    rng.shuffle(edit backups)
    backups.truncate(rng.below(most.backups + 1))

    var dispatches_for = List<Bool>()
    for area in 0..size { dispatches_for.push(area == own or rng.below(4) > 0) }

    centers.push(Center {
      capacity: rng.below(most.capacity + 1),
      ring_seconds: 1 + rng.below(4),
      backups,
      dispatches_for,
      offered: rng.below(most.offered + 1),
      is_closed: rng.below(5) == 0,
    })
  }

  max_ring_seconds = if rng.below(2) == 0 {
    Seconds.of(1 + rng.below(most.max_ring_seconds))
  } else {
    none
  }

  reduce_some(edit centers, edit rng, most)
  Scenario { centers, max_ring_seconds }
}

// Half of the storms reduce nobody. In the rest, a figure may be 0, above the center's capacity or
// for a closed center.
fn reduce_some(edit centers: List<Center>, edit rng: random.Rng, most: Limits) {
  reduces_any = rng.below(2) == 0
  for edit home in centers {
    is_reduced = reduces_any and rng.below(3) == 0
    home.reduced_to = if is_reduced { Calls(rng.below(most.capacity + 1)) } else { none }
  }
}

// One region's plans under several storms, and some pairs of a center and a backup to rule out.
pub data Season { storms: List<Scenario>, ruled_out: List<(Size, Size)> }

// From one season to the next, centers dispatch for anything from most areas to just their own.
pub fn season(seed: u64, most: Limits = Limits {}) -> Season {
  var rng = random.new(seed)
  var storm = generated(rng.next(), most), ruled_out = List<(Size, Size)>()
  size = storm.centers.size
  scarcity = rng.below(4)
  for own in 0..size {
    for other in 0..size {
      if other == own { continue }
      if rng.below(3) < scarcity { storm.centers[own].dispatches_for[other] = false }
      if rng.below(8) == 0 { ruled_out.push((own, other)) }
    }
  }

  var storms: List<Scenario> = [storm]
  for _ in 0..rng.below(5) {
    for edit home in storm.centers {
      home.offered = rng.below(most.offered + 1)
      home.is_closed = rng.below(5) == 0
    }

    storm.max_ring_seconds = Seconds.of(rng.below(2) * (1 + rng.below(most.max_ring_seconds)))
    storms.push(storm)
  }

  for edit posed in storms { reduce_some(edit posed.centers, edit rng, most) }
  Season { storms, ruled_out }
}
