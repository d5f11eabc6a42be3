import system { FakeLog, FakeStdout }

const expected = """
  Two clones of an image: 4096 KiB in use
    image ================================
    web   ================================
    mail  ================================
  Each one writes: 5248 KiB in use
    image ================================
    web   ==#=============================
    mail  ================########========
  Half of mail's change is rolled back: 4736 KiB in use
    image ================================
    web   ==#=============================
    mail  ====================####========
  The image is deleted: 4736 KiB in use
    web   ==#=================####========
    mail  ==#=================####========
  64 blocks from 0 have 2 owners
  544 blocks from 96 have 2 owners
  256 blocks from 768 have 2 owners
  Both install the same update: 5248 KiB in use
    web   ==#=====####========####========
    mail  ==#=====####========####========
  web has 1024 blocks, and deleting it would free 288
  Sharing again would free 159 blocks
  Sharing again frees 159 blocks: 4612 KiB in use
    web   ====================####========
    mail  ====================####========
  """

test "the demo shows what stays shared" {
  var stdout = FakeStdout.new()
  code = with Console = edit stdout, Log = FakeLog.new() { main() }
  expect code == 0
  expect stdout.out.utf8_lossy() == "{expected}\n"
}
