import system { FakeLog, FakeStdout }

test "the answers lead to the rule for using a file" {
  var stdout = FakeStdout.new()
  code = with Console = edit stdout, Log = FakeLog.new() { main() }
  expect code == 0
  expect stdout.out.utf8_lossy().contains(`Is "open open" valid? No, it goes wrong at step 2.`)
  expect stdout.out.utf8_lossy().count("valid?") < 10
  expect stdout.out.utf8_lossy().ends_with("""
    state  verdict  close  open  read
    0      accept   1      2     1
    1      reject   1      1     1
    2      reject   0      1     2

    It's the smallest, since 3 prefixes can never merge.

    """)
}
