// Returns the length and start of each run, in order.
pub fn listed(free_runs: FreeRuns) -> List<(Int, Int)> { free_runs.runs.keys() }
