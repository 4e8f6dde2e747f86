import system { FakeEnv, FakeLog, FakeStdin, FakeStdout }

// Returns the exit code, the output and the lines of standard error.
fn run_with_log(clients: List<Text>, take stdin: FakeStdin) -> (Int, Text, List<Text>) {
  var stdout = FakeStdout.new(), log = FakeLog.new()
  env = FakeEnv { arguments: clients }
  code = with Env = env, Stdin = take stdin, Stdout = edit stdout, Log = edit log { main() }
  (Int(code), stdout.out.utf8_lossy(), log.lines)
}

fn run(clients: List<Text>, take stdin: FakeStdin) -> (Int, Text) {
  (code, output, _) = run_with_log(clients, stdin)
  (code, output)
}

const letter = "Ann Lee (Ann Lee@x.org) paid 12345678 on 2027-01-07 to Bo"
const redacted = "[CLIENT] ([EMAIL]) paid [ACCOUNT] on 2027-01-07 to [CLIENT]"

test "it hides the same text wherever the input is cut" {
  cut = each(1..letter.size)
  var stdin = FakeStdin.new(letter[..cut])
  stdin.after(1s, letter[cut..])
  expect run(["Ann Lee", "Bo"], stdin) == (0, redacted)
}

test "it stops before a word that's too long to check" {
  expect run([], FakeStdin.new("{"a".repeat(window)}@x.org")) == (1, "")
}

test "its error counts from the start of the input" {
  stdin = FakeStdin.new("Hi {"x".repeat(5000)}@y")
  (code, _, log) = run_with_log([], stdin)
  expect code == 1 and log == ["error: the word at byte 3 is too long to check"]
}

test "it stops at an address or a number that's too long, wherever the input is cut" {
  word = each("{"a".repeat(window - 1)}@", "@{"a".repeat(window - 1)}", "1".repeat(window))
  cut = each(1, 2, window - 2, window - 1)
  var stdin = FakeStdin.new(word[..cut])
  stdin.after(1s, word[cut..])
  expect run([], stdin) == (1, "")
}

test "the end of a long word is held back, in case an @ follows" {
  var stdin = FakeStdin.new("a".repeat(window + 9))
  stdin.after(1s, "@x.org")
  expect run([], stdin) == (1, "a".repeat(10))
}

test "a word with nothing to hide passes, even if it's longer than the ring" {
  word = each("机密文件。", "QUJD/+8=").repeat(capacity / 7)
  expect run([], FakeStdin.new("{word} ann@x.org")) == (0, "{word} [EMAIL]")
}

test "among thousands of clients, it hides every match, even those that overlap" {
  syllables = "an be ca do el fi ga ha in jo ka le ma ne or pa ri sa te vi".words().list()
  firm = List.filled_by(5000, i => {
    (a, b, c) = (syllables[i / 400], syllables[i / 20 % 20], syllables[i % 20])
    "{a[..1].upper_ascii()}{a[1..]}{b} {c[..1].upper_ascii()}{c[1..]}{b}{a}"
  })

  stdin = FakeStdin.new("Ann Lee Row, aaa, AnnAnn, Bean Caanbe")
  expect run(firm + ["Ann", "Ann Lee", "Lee Row", "aa"], stdin)
    == (0, "[CLIENT], [CLIENT], [CLIENT][CLIENT], [CLIENT]")
}

// With just two letters, names often overlap, touch, repeat and hold each other.
fn spell(letters: [Bool]) -> Text {
  letters.map(it => if it { "a" } else { "b" }).join("")
}

test "it hides what trying each name at each byte would" (
  names: [List<Bool>],
  letters: [Bool],
  cut: u8,
) {
  clients = names.filter(name => not name.is_empty()).map(name => spell(name.first_items(5)))
  text = spell(letters) + "."
  var expected = "", hidden_to = 0
  for at in 0..text.size {
    for client in clients {
      if not text[at..].starts_with(client) { continue }
      if at >= hidden_to { expected.add("[CLIENT]") }
      hidden_to = max(hidden_to, at + client.size)
    }

    if at >= hidden_to { expected.add(text[at..at + 1]) }
  }

  var stdin = FakeStdin.new(text[..Int(cut) % text.size])
  stdin.after(1s, text[Int(cut) % text.size..])
  expect run(clients, stdin) == (0, expected)
}

test "it misses a name that's written another way, and a number that's short or broken up" {
  missed = "ANN LEE, Ann\nLee, Ann=20Lee, 1234-5678, 1234567, "
  expect run_with_log(["Ann Lee"], FakeStdin.new("{missed}Ann Lee"))
    == (0, "{missed}[CLIENT]", ["bytes read: 56, ranges hidden: 1"])
}

test "an address outranks an account, which outranks a client" {
  stdin = FakeStdin.new("Acct 12345678, 87654321@x.org, Bo")
  expect run(["Acct 1", "Bo"], stdin) == (0, "[ACCOUNT], [EMAIL], [CLIENT]")
}

test "a client's name may have 4,096 bytes, and no more" {
  name = "n".repeat(4096)
  expect run([name], FakeStdin.new("To {name}.")) == (0, "To [CLIENT].")
  expect run_with_log(["{name}n"], FakeStdin.new("To {name}."))
    == (2, "", ["a client's name has to be from 1 to 4096 bytes long"])
}

test "it refuses an empty name" { expect run([""], FakeStdin.new(letter)) == (2, "") }

test "it hides all of an address that has an apostrophe or an accent" {
  address = each("mary.o'brien@x.org", "josé.garcía@x.org", "ann@münchen-kanzlei.de", "r&d@x.org")
  expect run([], FakeStdin.new("to {address} today")) == (0, "to [EMAIL] today")
}

test "it hides the whole word around an @, even where that's too much" {
  stdin = FakeStdin.new("Write to ann@x.org. 请联系bo@x.org谢谢 now")
  expect run([], stdin) == (0, "Write to [EMAIL] [EMAIL] now")
}

// Mail's standards (RFC 5322 and 6532) allow any character in an unquoted address but these, spaces
// and controls. The bar is allowed too, but the demo takes it for the edge of a table's column.
const delimiters = `"(),:;<>[\]|`

fn address_part(chars: [Char]) -> Text {
  allowed =
    chars.filter(c => Int(c) > 127 or (32 < Int(c) < 127 and not delimiters.has(u8(Int(c)))))
  allowed.first_items(30).map(c => "{c}").join("")
}

test "it hides all of any address, and only that" (left: [Char], right: [Char], cut: u8, pick: u8) {
  edges = " \t\r\n{delimiters}"
  edge = Char(edges[Int(pick) % edges.size])
  input = concat(["to{edge}a{address_part(left)}@x{address_part(right)}{edge}today"])
  at = Int(cut) % input.size
  var stdin = FakeStdin.new(input[..at])
  stdin.after(1s, input[at..])
  expect run([], stdin) == (0, "to{edge}[EMAIL]{edge}today")
}

test "it hides a name that isn't UTF-8, as in a Latin-1 input" {
  name = concat(["M", [u8(0xFC)], "ller"])
  stdin = FakeStdin.new(concat(["Herr ", name, " paid"]))
  expect run([system.decode_file_name(name)], stdin) == (0, "Herr [CLIENT] paid")
}
