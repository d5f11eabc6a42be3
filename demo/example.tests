import system { FakeStdout }

const expected = """
  aaaaa
  hello
  917504 bytes at 131072
  32 of 256 are its own
  286
  286
  1
  """

test "the example prints what README.md says" {
  var stdout = FakeStdout.new()
  code = with Console = edit stdout { main() }
  expect code == 0
  expect stdout.out.utf8_lossy() == "{expected}\n"
}

const readme: [u8] = embed "../README.md"
const example: [u8] = embed "example.stet"

test "README.md shows this very code" {
  start = example.find_bytes("fn main") else panic("the example has a main")
  expect readme.contains(example[start..])
}
