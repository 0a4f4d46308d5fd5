// One day's paper.
import ./layouts { Layout }

pub data Edition { layout: Layout }
