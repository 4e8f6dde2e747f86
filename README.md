# redaction
This Stet package hides confidential text in a stream of any size, such as a law firm's export of
its mail. You supply the *checkers*, each of which looks for one kind of secret at its own pace. The
package holds the input in a ring of fixed size until every checker has cleared it, and then
releases it with each marked range replaced by a label. The rest comes out unchanged, as slices of
the ring, and a map leads between old offsets and new ones.

The *input* is all that you write to one buffer. You may divide it into *documents*, and each of
those then gets a record of what was hidden in it.

## Try the demos
The first demo hides e-mail addresses, account numbers and the clients that you name. Run it from
this folder. What the build prints is left out here.

```console
$ stet build demo/main.stet -o tmp/redact
$ echo 'Ann Lee (ann@x.org) paid from 12345678' | tmp/redact 'Ann Lee'
[CLIENT] ([EMAIL]) paid from [ACCOUNT]
bytes read: 39, ranges hidden: 3
```

The splitting demo does the same for each file in a folder. It saves the results as 0.txt, 1.txt and
so on, and prints a log with each file's name and first line:

```console
$ stet build demo/split.stet -o tmp/split
$ mkdir tmp/mail; printf Thanks > tmp/mail/a.txt; printf 'ann@x.org wrote to Bo' > tmp/mail/b.txt
$ tmp/split tmp/mail tmp/redacted Bo
0.txt "a.txt" "Thanks": 0 hidden
1.txt "b.txt" "[EMAIL] wrote to [CLIENT]": 2 hidden by clients [CLIENT], emails [EMAIL]
```

### Before you trust a demo with real mail
- **The demos miss a lot, and still exit with 0.** They only hide a client's name that matches byte
  for byte, a word that has an @, and eight or more digits in a row. With the client `Ann Lee`, they
  let through `ANN LEE`, `Ann=20Lee`, that name wrapped over two lines, `1234-5678` and `1234567`.
  They don't decode base64, UTF-16 or any other encoding.
- **A file's name is logged as it is.** `Ann Lee ann@x.org.eml` appears in the log, even though
  the same words are hidden in the file.

## Use it in a program
Add the package with `stet add DIR firm/redaction`, where DIR is this folder. This program writes its
input, has two checkers mark and clear it, and releases the result:

```stet
import firm/redaction { Buffer }

fn main() {
  var buffer = Buffer.new(capacity: 16, window: 8, id: 1)  // Give every buffer a new id.
  names = buffer.add_checker("names")
  streets = buffer.add_checker("streets")
  name = buffer.add_label("[NAME]", priority: 1)
  street = buffer.add_label("[STREET]", priority: 2)

  input = "At Ann Lee Row today"
  var output = List<u8>()
  if buffer.write(input) is :stopped(full) {
    Console.print("took {full.accepted}, {full.holdup}")  // took 16, waiting for names at byte 0
  }

  // A real checker would read buffer.view(names). It marks first, and then advances.
  buffer.mark(names, 3, 10, name)
  buffer.advance(names, 16)
  buffer.mark(streets, 7, 14, street)
  buffer.advance(streets, 16)
  buffer.release(piece => output.extend(piece.bytes))

  :all = buffer.write(input[buffer.written()..]) else panic("there is room now")
  buffer.end_input()
  for checker in [names, streets] { buffer.advance(checker, buffer.written()) }
  buffer.release(piece => output.extend(piece.bytes))

  Console.print(output.utf8_lossy())  // At [STREET] today
  if buffer.map.to_new(15) is some(:kept(offset)) { Console.print("{offset}") }  // 12
}
```

For a whole streaming loop, start from demo/main.stet and the checkers in demo/checkers.stet.
redaction.stet has every call, and `stet doc redaction.stet -v` prints them with their comments.

- **Offsets** count bytes from the start of the input, and a range leaves out its end. A call that's
  refused fails with a `Refusal`, and changes nothing.
- **Marks that overlap get one label.** The highest priority wins, and then the label that was added
  first. Marks that only touch stay apart.
- **A view** has at least `window` bytes, if that many are waiting and its document doesn't end
  first. If a match may be cut off by the end of a view, advance only to its start, unless the view
  `is_last`. A checker that needs more than `window` bytes at once has to read on with `view_from`.
- **A full ring stops the input,** and names the slowest checker, or the one added first if several
  tie. It names the output instead if all that's needed is a release.
- **A piece that failed counts as not taken.** If your output fails, the next release begins at the
  same byte, but the piece can come back longer: `abc` may return as `abcdefgh`. So don't skip it as
  a repeat. If your output had saved some of it, undo that, or skip just that many bytes.
- **Give every buffer a new id,** such as a count of them, even when you retry the same input. A
  buffer panics at another's checker or label, but **buffers with the same id take each other's**,
  wherever those match and were added in the same place. An old checker could then clear text that
  nobody has read.
- **The map grows with each label,** so on a long stream, call `take_map()` now and then.

## Many documents
Call `begin_document` before each document's bytes, and `release_documents` in place of `release`.
Each document then comes out as an opening, its pieces and a record. The record has its name, first
line, spans and count of labels, and its *grounds*, which are the checkers and labels that marked it.
If a full ring stops a `write`, finish that before you begin the next document. demo/split.stet is
the program to start from.

**A checker that's right on an input with no documents may be wrong among many.** It has to:
- **Judge and clear one document at a time.** A view that `is_last` ends its document, and more may
  have been written. So advance to the end of that view, and not to `written()`.
- **Notice an end that became known after its last turn.** If it had read all that was written when
  the next document began, `view_from` goes straight on in that one, and no view says `is_last`. So a
  checker that reads ahead of its cursor has to remember its last view's `document`. When the next
  has another number, the old document ended just where that view starts.

A mark or an `advance` with bytes in two documents is refused, which stops most checkers that get
this wrong. But the buffer can't know what a checker has read, so it takes its word within a
document, and whenever it calls `advance_across_documents`. The checker below follows both rules. It
holds a whole line in the ring, so the ring has to be larger than the longest line.

```stet
import firm/redaction { Buffer, Checker, Label }

// Hides each line that ends in "(private)". `line` is what it has read beyond its cursor.
type LineChecker { checker: Checker, label: Label, line: List<u8> = [], document: Size? = none }

fn LineChecker.take_turn(edit self, edit buffer: Buffer) {
  loop {
    view = buffer.view_from(@checker, buffer.cursor(@checker) + @line.size)
    if view.document != @document {
      // The last document ended where the reading stopped, though no view may have said so.
      @document = view.document
      @end_line(edit buffer)
      continue
    }

    size = view.bytes.find('\n').map(at => at + 1) else view.bytes.size
    @line.extend(view.bytes[..size])
    if view.is_last or @line.ends_with("\n") { @end_line(edit buffer) }
    if size == 0 { return }
  }
}

fn LineChecker.end_line(edit self, edit buffer: Buffer) {
  (start, text) = (buffer.cursor(@checker), @line.cut('\n').0)
  if text.ends_with("(private)") { buffer.mark(@checker, start, start + text.size, @label) }
  buffer.advance(@checker, start + @line.size)  // Only as far as it has judged.
  @line.clear()
}

fn main() {
  var buffer = Buffer.new(capacity: 64, window: 4, id: 1)
  (checker, label) = (buffer.add_checker("lines"), buffer.add_label("[PRIVATE]", priority: 1))
  var lines = LineChecker { checker, label }

  for (name, text) in [("a.txt", "Offer 40k (private)"), ("b.txt", "Thanks")] {
    buffer.begin_document(name)
    :all = buffer.write(text) else panic("there is room")
    lines.take_turn(edit buffer)
  }

  buffer.end_input()
  lines.take_turn(edit buffer)

  var file = List<u8>()
  buffer.release_documents(event => match event {
    :opening(_) => file.clear()
    :piece(piece) => file.extend(piece.bytes)
    :record(it) => Console.print("{it.name}, {it.label_count} hidden: {file.utf8_lossy()}")
  })
  // a.txt, 1 hidden: [PRIVATE]
  // b.txt, 0 hidden: Thanks
}
```

## What's proved
`stet prove --thorough` proves these for any number of checkers at any pace, after any calls that
return or fail. promises.stet states the main results, and is the file to read first.

**The last step out is only tested.** The proofs cover each piece, opening and record as the buffer
makes it and counts it as out. They show that your output gets no extra calls, but not that it's
handed every one of those unchanged. That limit applies to each rule here about what comes out.

- **No marked byte is ever released, and no byte is released before every checker has cleared it.**
- Each unmarked byte that has left the ring has come out unchanged, once and in order, even if the
  output failed along the way.
- Marks that overlap come out as the one label that outranks the others, which hides just their
  bytes. Marks that only touch stay apart.
- The map leads from a kept byte to the same byte on the other side, and from a hidden byte or its
  label to that replacement. Each map that's taken begins where the last one ended.
- A release ends if each call of your output does. If it succeeds, all that everyone has cleared has
  left the ring. `is_done` is true exactly when the input has ended and everything is out.
- `write` takes exactly the bytes that fit, a byte doesn't change while it's held, and a view shows
  the input's own bytes, from just one document.
- Writes, marks, advances and new documents are accepted exactly when the rules in NOTES.md allow.
- A full ring is reported exactly when it's full, with the right checker and its document, or else
  the output.
- A buffer never takes the checkers or labels of one with another id that's set up just like it.
- No call but `advance_across_documents` clears bytes of two documents.
- Openings and records come out by turns, each once and in order, and every piece comes between
  those of its own document.
- A record has its document's number, name and old span, and every ground of it and no other.
- A record's first line has at most 60 bytes and no line break. None of its bytes is marked,
  uncleared or from another document.

The proofs don't say that a checker reads what it clears, or finds what it should, and they don't
rule out a panic. They assume the claims of Stet's own sorts and heap. Releases and `fill` are proved
with stand-ins for your code, which are in proved.stet.

## What's only tested
`stet test --thorough --scripts` runs the tests. They compare the package with plain versions on
generated runs, and stream 5 GiB through it. These things rest on them alone:

- A released slice isn't a copy, and hidden bytes are zeroed in the ring as they leave.
- Proper calls never panic, a refused call gets the right `Refusal`, and kept text is cut into pieces
  where it should be.
- A program has to give each buffer an id, and the id has no effect on the output or the map.
- The map lists no replacement besides those that its lookups find.
- A document's output is what it would be alone, and its opening has the right number and name.
- A record has the right new span and count of labels, and its first line leaves nothing out.
- Calls stay quick with a million documents waiting. That memory doesn't grow with finished
  documents was only measured by hand.
- The `LineChecker` above hides the same lines at any pace.
- The demos hide, save and log what they should. Nothing is proved of them or their checkers.

NOTES.md has the finer rules. To time the package, build the programs in bench/ as you would a demo.
