// Limits a search. It counts steps and not time, so that a report is the same on every machine.

pub type Steps = Int where it >= 0
pub type Budget { left: Steps }

// Running out is a failure, so that no search can mistake it for having found nothing.
pub data OutOfSteps {}

pub fn Budget.new(steps: Steps) -> Budget { Budget { left: steps } }

// A step is roughly one look at one offer.
pub fn Budget.spend(edit self, steps: Steps) {
  if steps > @left { fail OutOfSteps {} }

  @left -= steps
}
