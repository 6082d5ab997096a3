import system { FakeDisk, FakeEnv, FakeLog, FakeStdout }

with Fs, Disk, FileInfo, FileControl = FakeDisk.new()

// Runs the demo, and returns what it printed.
fn words(line: Str) -> Text {
  var stdout = FakeStdout.new(), env = FakeEnv.new()
  env.arguments = line.words().map(word => copy word)
  code = with Console = edit stdout, Env = edit env, Log = FakeLog.new() { main() }
  expect code == 0
  stdout.out.utf8_lossy()
}

test "each run finds what the last one committed" {
  expect words("create colors") == ""
  expect words("insert colors 0 red blue") == ""
  expect words("insert colors 1 green") == ""
  expect words("remove colors 0") == "red\n"
  expect words("show colors") == "green\nblue\n"
}
