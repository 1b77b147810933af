// What the searches for an agreement and for a step have in common. Each tries every candidate
// change to the plans, and keeps the one with the lowest score.

// Scores are compared field by field, in this order.
pub data Score {
  // The calls that still go unanswered with the candidate.
  unanswered: Int,
  // How its kind of change ranks in a tie, counting from 0.
  rank: Int,
  // How long the answered calls ring, all added together.
  ring_seconds: Int,
}

Score is Ordered

// No candidate can beat this on rank or ringing, so one that beats it has saved a call.
pub fn score_to_beat(unanswered: Int) -> Score { Score { unanswered, rank: 0, ring_seconds: 0 } }
