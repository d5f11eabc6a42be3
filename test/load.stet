// Runs the benchmark's jobs at full size. The answers are those of the package's first version,
// which kept its device in one list of bytes and really copied every block.

import ../bench/load { JobName }
import ./support/checks { check }

fn check_job(name: JobName, expected: Str) {
  answers = load.run(name)
  check(answers == expected, "{name.name} ends with {expected}, since it has {answers}")
}

fn main() {
  check_job(:database, "619360 blocks in use, digest 18269054641402952808")
  check_job(:machines, "262144 blocks in use, digest 15376683760981854722")
  check_job(:tree, "239049 blocks in use, digest 6338037888205450683")
}
