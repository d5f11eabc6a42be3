// Runs the benchmark's jobs at full size. The answers are those of the package's first version,
// which kept its device in one list of bytes and really copied every block.

import ../bench/load { JobName }

fn check(name: JobName, expected: Str) {
  answers = load.run(name)
  if answers != expected { panic("{name.name} ended with {answers}") }
}

fn main() {
  check(:database, "619360 blocks in use, digest 18269054641402952808")
  check(:machines, "262144 blocks in use, digest 15376683760981854722")
  check(:tree, "239049 blocks in use, digest 6338037888205450683")
}
