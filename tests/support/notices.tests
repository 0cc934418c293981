// Short ways to write what a collection should hand over.

import progress { Notice, Stage, Timestamp }

pub fn reminder<T: Timestamp>(stage: Stage, time: T) -> Notice<T> {
  Notice { stage, time, kind: :reminder }
}

pub fn watch<T: Timestamp>(stage: Stage, time: T) -> Notice<T> {
  Notice { stage, time, kind: :watch }
}
