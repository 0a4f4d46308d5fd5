// One day's paper.
import ./plans { Plan }

pub data Edition { plan: Plan }
