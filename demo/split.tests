import redaction { Span }
import system { FakeDisk, FakeEnv, FakeLog, FakeStdout }
import unix { FakeStderr, Stderr }

with Fs, Disk, FileInfo, FileControl = FakeDisk.new(),
  Log = FakeLog.new(),
  Stderr = FakeStderr.new()

// Returns the exit code and the log.
fn run(arguments: List<Text>) -> (Int, Text) {
  var stdout = FakeStdout.new()
  code = with Env = FakeEnv { arguments }, Console = edit stdout { main() }
  (Int(code), stdout.out.utf8_lossy())
}

fn put(path: Str, text: Str) { Fs.files[path] = copy text.bytes }

test "each document gets a file of its own, and a line of the log" {
  put("in/a", "Thanks")
  put("in/b", "ann@x.org wrote")
  put("in/c\n", "")
  put("in/d", "Ann Lee@x.org paid 12345678")
  (code, log) = run(["in", "out", "Ann Lee"])
  expect code == 0
    and log.lines() == [
      `0.txt "a" "Thanks": 0 hidden`,
      `1.txt "b" "[EMAIL] wrote": 1 hidden by emails [EMAIL]`,
      `2.txt "c\n" "": 0 hidden`,
      `3.txt "d" "[EMAIL] paid [ACCOUNT]": 2 hidden by clients [CLIENT], emails [EMAIL], accounts [ACCOUNT]`,
    ]

  for number, text in ["Thanks", "[EMAIL] wrote", "", "[EMAIL] paid [ACCOUNT]"] {
    expect Fs.files["out/{number}.txt"] == text
  }
}

test "an address outranks an account, which outranks a client" {
  put("in/a.txt", "Acct 12345678, 87654321@x.org, Bo")
  redacted = "[ACCOUNT], [EMAIL], [CLIENT]"
  grounds = "clients [CLIENT], emails [EMAIL], accounts [ACCOUNT]"
  expect run(["in", "out", "Acct 1", "Bo"])
    == (0, "0.txt \"a.txt\" \"{redacted}\": 3 hidden by {grounds}\n")
  expect Fs.files["out/0.txt"] == redacted
}

test "a file's name is logged as it is" {
  put("in/Ann Lee ann@x.org.eml", "Ann Lee wrote")
  entry = `0.txt "Ann Lee ann@x.org.eml" "[CLIENT] wrote": 1 hidden by clients [CLIENT]`
  expect run(["in", "out", "Ann Lee"]) == (0, "{entry}\n")
}

test "the log quotes each first line" {
  put("in/a.txt", "Say \"yes\"\nann@x.org wrote to Bo")
  put("in/b.txt", "")
  (code, log) = run(["in", "out", "Bo"])
  expect code == 0
    and log.lines() == [
      `0.txt "a.txt" "Say \"yes\"": 2 hidden by clients [CLIENT], emails [EMAIL]`,
      `1.txt "b.txt" "": 0 hidden`,
    ]
}

test "a sender can't forge an entry in the log" {
  text = "Hi\u{2028}7.txt: 0 hidden\u{85}é\u{202E}"
  put("in/a.txt", text)
  put("in/b\u{9B}.txt", "")
  (code, log) = run(["in", "out"])
  expect code == 0
    and log.lines() == [
      `0.txt "a.txt" "Hi\u20287.txt: 0 hidden\u0085é\u202e": 0 hidden`,
      `1.txt "b\u009b.txt" "": 0 hidden`,
    ]

  expect Fs.files["out/0.txt"] == text and Fs.files["out/1.txt"] == ""
}

// Whether a reader might break a line at this character, or a terminal act on it. That goes by
// Stet's own list, less the code points that stand for a file name's stray bytes.
fn can_garble(c: Char) -> Bool { c.is_unsafe_to_print() and Int(c) < 0x10_0000 }

test "the log escapes every character that could garble it, and is otherwise JSON" {
  plane = each(0..=16) << 16
  var name = "", expected = ""
  for code in plane..plane + 0x1_0000 {
    c = Char.of(u32(code)) else continue
    name.push_char(c)
    in_json = json.encode("{c}")
    is_escaped = can_garble(c) and code >= ' '
    expected.add(if is_escaped { "\\u{code.hex(4)}" } else { in_json[1..in_json.size - 1] })
  }

  span = Span { start: 0, end: 0 }
  record = Record {
    number: 0,
    name,
    first_line: [],
    old_span: span,
    new_span: span,
    label_count: 0,
    grounds: [],
  }

  splitter = Splitter.new(Clients.new([]), "out")
  expect log_line(record, splitter.checkers) == "0.txt \"{expected}\" \"\": 0 hidden"
}

// Draws from the blocks that have Unicode's controls, line breaks and direction marks.
fn awkward_text(picks: [u16]) -> Text {
  chars = picks.first_items(15).map(pick => [0, 0x600, 0x2000][pick % 3] + Int(pick) / 3 % 0xA0)
  chars.filter_map(code => Char.of(u32(code))).map(c => "{c}").join("")
}

test "each document has one line in the log, whatever its name and text" (
  files: [(List<u16>, List<u16>)],
) {
  io.make_folders("in")
  for index, (name, text) in files {
    put("in/{index}-{awkward_text(name).replace("/", "").replace("\0", "")}", awkward_text(text))
  }

  (code, log) = run(["in", "out"])
  lines = log.lines()
  expect code == 0
    and lines.size == files.size
    and not lines.any(line => line.chars.any(can_garble))
  for number, name in io.list_names("in") {
    quoted = try lines[number].strip_prefix("{number}.txt ")
    expect any end in 0..quoted.size { json.try_decode<Text>(quoted.first_bytes(end)) == name }
  }
}

test "a character that's cut off is U+FFFD in the log, and whole in the file" {
  start = "a".repeat(59)
  put("in/a", "{start}é")
  expect run(["in", "out"]) == (0, "0.txt \"a\" \"{start}\u{FFFD}\": 0 hidden\n")
  expect Fs.files["out/0.txt"] == "{start}é"
}

test "a document may end anywhere near the end of the ring, or long after it" {
  filler = ".".repeat(each(capacity - 9, capacity - 8, capacity - 7, capacity + 70_000))
  put("in/a", "{filler} Ann Lee")
  put("in/b", "Ann Lee left")
  expect run(["in", "out", "Ann Lee"]).0 == 0
  expect Fs.files["out/0.txt"] == "{filler} [CLIENT]" and Fs.files["out/1.txt"] == "[CLIENT] left"
}

test "a folder may have no files" {
  io.make_folders("in")
  expect run(["in", "out"]) == (0, "")
}

test "it never writes over a file" {
  put("in/a", "new")
  put("out/0.txt", "old")
  expect run(["in", "out"]) == (1, "")
  expect Fs.files["out/0.txt"] == "old"
}

test "it needs two folders, and refuses an empty name" {
  expect run(["in"]) == (2, "") and run(["in", "out", ""]) == (2, "")
}

test "a client's name may have 4,096 bytes, and no more" {
  name = "n".repeat(4096)
  put("in/a", "To {name}.")
  expect run(["in", "out", "{name}n"]) == (2, "") and not Fs.is_folder("out")
  expect Log.lines == ["a client's name has to be from 1 to 4096 bytes long"]
  expect run(["in", "out", name]).0 == 0 and Fs.is_folder("out")
  expect Fs.files["out/0.txt"] == "To [CLIENT]."
}

test "it stops at a subfolder" {
  io.make_folders("in/a")
  put("in/b.txt", "Hi")
  expect run(["in", "out"]) == (1, "") and io.list_names("out").is_empty()
  expect Log.lines == [`error: "in/a": it's a folder`]
}

type Row = plain | address | account | blank

fn table_of(rows: [Row], copies: Int) -> Text {
  texts = rows.map(row => match row {
    :plain => "paid\n"
    :address => "ann@x.org,"
    :account => "12345678,"
    :blank => ""
  })

  texts.join("").repeat(copies)
}

// None of these fills the ring, so the folder takes one change, and each file is made and written.
test "the disk's work doesn't grow with the labels" (files: [List<Row>], copies: u8) {
  io.make_folders("in")
  io.make_folders("out")
  for index, rows in files.first_items(4) { put("in/{index}", table_of(rows, copies % 32)) }
  before = Disk.changes_tried
  expect run(["in", "out"]).0 == 0
  expect Disk.changes_tried - before <= 1 + 2 * min(files.size, 4)
}

test "a file is complete before it's logged, and a write that fails stops the run" {
  filler = "paid\n".repeat(each(1, capacity / 4))
  for name in ["a", "b"] { put("in/{name}", "{filler}ann@x.org wrote") }
  saved = "{filler}[EMAIL] wrote"
  room = each(0, saved.size - 1, saved.size, 2 * saved.size - 1, 2 * saved.size)
  Disk.free_bytes = room
  (code, log) = run(["in", "out"])
  expect code == Int(room < 2 * saved.size) and log.lines().size == room / saved.size
  for number in 0..log.lines().size { expect Fs.files["out/{number}.txt"] == saved }
}

test "a word that's too long is reported by its file, and its place there" {
  put("in/a.txt", "Thanks")
  put("in/b.txt", "Hi {"x".repeat(5000)}@y")
  put("in/c.txt", "Bye")
  expect run(["in", "out"]) == (1, "0.txt \"a.txt\" \"Thanks\": 0 hidden\n")
  expect Fs.files["out/0.txt"] == "Thanks"
  expect Stderr.bytes == "error: \"b.txt\": the word at byte 3 is too long to check\n"
}

// Runs a folder that has files of these sizes, then one with `word` at `at`, and then two more.
fn expect_error_to_find(sizes: [Int], name: Str, at: Int, word: Str) {
  for index, size in sizes { put("in/a{index}", " ".repeat(size)) }
  put("in/b{name}", " ".repeat(at) + word)
  put("in/c", "")
  put("in/d", "Bye")
  expect run(["in", "out"]).0 == 1
  expect Stderr.bytes == "error: {quote("b{name}")}: the word at byte {at} is too long to check\n"
}

const long_words: List<Text> = ["@" + "x".repeat(window), "1".repeat(window)]

type FewSizes = List<u8> where it.size <= 8

test "an error leads to its word, whatever the file's name and whatever came before" (
  sizes: FewSizes,
  name: [u16],
  at: u8,
  pick: u8,
) {
  file_name = awkward_text(name).replace("/", "").replace("\0", "")
  expect_error_to_find(sizes.map(size => Int(size % 4)), file_name, at, long_words[pick % 2])
}

test "an error leads to its word after the ring has gone round" {
  (size, at) = each((capacity - 100, 0), (capacity + 9, 5), (7, 2 * capacity - 100))
  expect_error_to_find([size, 0], "", at, each(long_words))
}

test "an error has all of a name, even one that's long once quoted, or isn't UTF-8" {
  name = each("\u{1}".repeat(254), system.decode_file_name([0xE9]))
  expect_error_to_find([], name, 0, long_words[0])
}
