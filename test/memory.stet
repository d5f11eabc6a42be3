// Checks the program's peak memory in some fixed cases.

import ./support/checks { check_peaks }
import ./support/memory_cases {
  bursts_of_clones, changing_sizes, every_size, fleet, growing_machine, mixed_fleets, small_files,
}

table Case          | megabytes: Int {
  idle_clone        | 420
  deleted_clones    | 420
  two_at_a_time     | 350
  three_at_a_time   | 350
  fleet             | 350
  mixed_fleets      | 350
  small_after_large | 320
  small_alone       | 240
  changing_sizes    | 320
  every_size        | 300
}

fn run(case: Case) {
  match case {
    :idle_clone => growing_machine(65_536, snapshots: 1000, deletes_clones: false)
    :deleted_clones => growing_machine(65_536, snapshots: 1000, deletes_clones: true)
    :two_at_a_time => bursts_of_clones(65_536, clones_each_time: 2)
    :three_at_a_time => bursts_of_clones(65_536, clones_each_time: 3)
    :fleet => fleet(65_536, clones: 500, freed: 48_268, used: 33_268)
    :mixed_fleets => mixed_fleets()
    :small_after_large => small_files(65_536, follow_large: true)
    :small_alone => small_files(65_536, follow_large: false)
    :changing_sizes => changing_sizes()
    :every_size => every_size()
  }
}

fn main() {
  check_peaks(Case.all.map(case => ("{case.name}", case.megabytes)), at => run(Case.all[at]))
}
