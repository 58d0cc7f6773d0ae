// The two ways to pass the support departments' costs along.

pub type Method =
  | step_down     // Clear the support departments one at a time, in the order that they're listed.
  | simultaneous  // Solve all their charges to one another together.
