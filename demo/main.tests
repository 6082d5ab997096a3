import system { FakeDisk, FakeEnv, FakeLog, FakeStdout }
import ./older

with Fs, Disk, FileInfo, FileControl = FakeDisk.new()

// Runs the demo, and returns what it printed.
fn words(line: Str) -> Text {
  (code, printed) = run_demo(line)
  expect code == 0
  printed
}

fn run_demo(line: Str) -> (u8, Text) { run_with(arguments_in(line)) }

fn arguments_in(line: Str) -> List<Text> { line.words().map(word => copy word) }

fn run_with(take arguments: List<Text>) -> (u8, Text) {
  (code, printed, _) = run_with_log(arguments)
  (code, printed)
}

fn run_with_log(take arguments: List<Text>) -> (u8, Text, Text) {
  var stdout = FakeStdout.new(), env = FakeEnv.new(), log = FakeLog.new()
  env.arguments = arguments
  code = with Console = edit stdout, Env = edit env, Log = edit log { main() }
  (code, stdout.out.utf8_lossy(), log.lines.join("\n"))
}

test "each run finds what the last one committed" {
  expect words("create colors") == ""
  expect words("insert colors 0 red blue") == ""
  expect words("insert colors 1 green") == ""
  expect words("remove colors 0") == "red\n"
  expect words("show colors") == "green\nblue\n"
}

test "a run of words is moved, replaced and cut" {
  expect words("create colors") == ""
  expect words("insert colors 0 red green blue cyan pink") == ""
  expect words("move colors 0 2 3") == ""
  expect words("show colors") == "blue\ncyan\npink\nred\ngreen\n"
  expect words("replace colors 1 2 gray") == ""
  expect words("show colors") == "blue\ngray\nred\ngreen\n"
  expect words("cut colors 0 3") == ""
  expect words("show colors") == "green\n"

  expect run_demo("remove colors 1") == (1, "")
  expect run_demo("cut colors 0 2") == (1, "")
  expect words("show colors") == "green\n"

  expect words("replace colors 0 1") == ""
  expect words("show colors") == ""
}

test "a word that isn't UTF-8 is refused" {
  expect words("create f") == ""
  expect words("insert f 0 red") == ""
  latin_1 = system.decode_file_name([0x63, 0x61, 0x66, 0xe9])
  expect run_demo("insert f 0 blue {latin_1}") == (2, "")
  expect run_demo("replace f 0 1 {latin_1}") == (2, "")
  expect words("show f") == "red\n"

  expect words("replace f 0 1 café") == ""
  expect words("show f").bytes == [0x63, 0x61, 0x66, 0xc3, 0xa9, '\n']
}

test "a word may have 32 bytes or a line break, but no more bytes and no space at its end" {
  longest = "é".repeat(16)
  expect words("create f") == ""
  expect words("insert f 0 {longest}") == ""
  expect run_with(["insert", "f", "1", "a\nb"]) == (0, "")
  expect run_demo("insert f 0 {longest}x") == (2, "")
  expect run_with(["insert", "f", "0", "red "]) == (2, "")
  expect words("show f") == "{longest}\na\nb\n"
  expect run_demo("remove f 2") == (1, "")
  expect words("remove f 1") == "a\nb\n"
}

test "a damaged free list stops every edit, but the words can still be copied" {
  expect words("create f") == ""
  expect words("insert f 0 red green blue") == ""
  Fs.files["f"][16_484] ^= 1
  for line in ["insert f 0 pink", "cut f 0 3"] {
    (code, _, logged) = run_with_log(arguments_in(line))
    expect code == 1 and logged.contains("page 2 is damaged")
  }

  expect words("show f") == "red\ngreen\nblue\n"
  expect words("create g") == ""
  expect words("insert g 0 {words("show f")}") == ""
  expect words("insert g 0 pink") == ""
}

// An escape is one of the characters that stand for a stray byte in an argument.
type Piece = byte(u8) | character(Char) | space | escape

fn Piece.bytes(self) -> List<u8> {
  match self {
    :byte(byte) => [byte]
    :character(character) => concat(["{character}"])
    :space => [' ']
    :escape => concat(["\u{10fee9}"])
  }
}

test "any word is either refused, or shown byte for byte" (pieces: List<Piece>, replaces: Bool) {
  bytes = pieces.flat_map(piece => piece.bytes())
  word = system.decode_file_name(bytes)
  expect words("create f") == ""
  (code, _) = if replaces {
    run_with(["replace", "f", "0", "0", "--", word])
  } else {
    run_with(["insert", "f", "0", "--", word])
  }

  shown = words("show f")
  expect if code == 0 { shown.bytes == concat([bytes, "\n"]) } else { code == 2 and shown == "" }
}

test "a power cut doesn't lose the last commit of an older file" {
  older.create("colors", record_size)
  older.append("colors", to_record("red"))
  older.append("colors", to_record("blue"))

  changes = each(0..=16)
  Disk.power_loss_after = changes
  is_confirmed = run_demo("insert colors 0 green").0 == 0
  expect changes < 16 or is_confirmed

  Disk.garbles_torn_writes = true
  Disk.restart(each(0..64))
  shown = words("show colors")
  expect shown == "green\nred\nblue\n" or (shown == "red\nblue\n" and not is_confirmed)
}
