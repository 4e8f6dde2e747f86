import system { FakeEnv, FakeLog, FakeStdin, FakeStdout }

// Returns the exit code and the output.
fn run(clients: List<Text>, take stdin: FakeStdin) -> (Int, Text) {
  var stdout = FakeStdout.new()
  env = FakeEnv { arguments: clients }
  code = with Env = env, Stdin = take stdin, Stdout = edit stdout, Log = FakeLog.new() { main() }
  (Int(code), stdout.out.utf8_lossy())
}

const letter = "Ann Lee (Ann Lee@x.org) paid 12345678 on 2027-01-07 to Bo"
const redacted = "[CLIENT] ([EMAIL]) paid [ACCOUNT] on 2027-01-07 to [CLIENT]"

test "it hides the same text wherever the input is cut" {
  cut = each(1..letter.size)
  var stdin = FakeStdin.new(letter[..cut])
  stdin.after(1s, letter[cut..])
  expect run(["Ann Lee", "Bo"], stdin) == (0, redacted)
}

test "it stops before a word that's too long to check" {
  expect run([], FakeStdin.new("{"a".repeat(window)}@x.org")) == (1, "")
}

test "it refuses an empty name" { expect run([""], FakeStdin.new(letter)) == (2, "") }

test "it hides all of an address that has an apostrophe or an accent" {
  address = each("mary.o'brien@x.org", "josé.garcía@x.org", "ann@münchen-kanzlei.de", "r&d@x.org")
  expect run([], FakeStdin.new("to {address} today")) == (0, "to [EMAIL] today")
}
