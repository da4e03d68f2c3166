// What the notebook has recorded of each grain, while that was the chosen one.
import ./bench
import ./lighting
import ./rock/angle { Angle }
import ./study/observation { Observation }
import ./turning

var observations = Map<Size, Observation>()
pub live of_chosen = observation_of_chosen() else Observation()

fn observation_of_chosen() -> Observation? { @observations.get(try bench.chosen) }

// Records what the chosen grain has shown since the stage was at this angle.
pub fn observe(since: Angle) {
  if lighting.filters == :crossed and bench.chosen is some(id) {
    @observations.get_or_insert(id, Observation()).watch(since, turning.stage)
  }
}

pub fn start_over() { @observations = Map() }
