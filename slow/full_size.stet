// Runs the cases of test/memory.stet on 1 GiB images. It takes a few minutes and 1.5 GB, so run it
// by hand: `stet build slow/full_size.stet -o tmp/full_size && tmp/full_size`.

import ../test/support/checks { check_peaks }
import ../test/support/memory_cases { bursts_of_clones, fleet, growing_machine, small_files }

table Case          | megabytes: Int {
  idle_clone        | 1460
  deleted_clones    | 1460
  two_at_a_time     | 1150
  fleet             | 1250
  small_after_large | 1120
  small_alone       | 850
}

const blocks = 262_144

fn run(case: Case) {
  match case {
    :idle_clone => growing_machine(blocks, snapshots: 4000, deletes_clones: false)
    :deleted_clones => growing_machine(blocks, snapshots: 4000, deletes_clones: true)
    :two_at_a_time => bursts_of_clones(blocks, clones_each_time: 2)
    :fleet => fleet(blocks, clones: 1000, freed: 162_072, used: 132_072)
    :small_after_large => small_files(blocks, follow_large: true)
    :small_alone => small_files(blocks, follow_large: false)
  }
}

fn main() {
  check_peaks(Case.all.map(case => ("{case.name}", case.megabytes)), at => run(Case.all[at]))
}
