# redaction
A streaming buffer that holds a document's bytes until several checkers have cleared them, and then
releases them with the marked ranges replaced by labels. The bytes sit in one fixed ring. Each
checker reads at its own pace, marks ranges to hide and advances a cursor. Out come slices of the
ring itself, and a map between old and new offsets. One buffer can also take a whole export of
documents, and give each a record of the grounds on which it was redacted.

Add it to your program with `stet add DIR firm/redaction`, where DIR is this folder.

```stet
import firm/redaction { Buffer }

fn main() {
  var buffer = Buffer.new(capacity: 16, window: 8, id: 1)  // Give every buffer a new id.
  names = buffer.add_checker("names")
  streets = buffer.add_checker("streets")
  name = buffer.add_label("[NAME]", priority: 1)
  street = buffer.add_label("[STREET]", priority: 2)

  document = "At Ann Lee Row today"
  var output = List<u8>()
  if buffer.write(document) is :stopped(full) {
    Console.print("took {full.accepted}, {full.holdup}")  // took 16, waiting for names at byte 0
  }

  // A real checker would read buffer.view(names). It marks first, and then advances.
  buffer.mark(names, 3, 10, name)
  buffer.advance(names, 16)
  buffer.mark(streets, 7, 14, street)
  buffer.advance(streets, 16)
  buffer.release(piece => output.extend(piece.bytes))

  :all = buffer.write(document[buffer.written()..]) else panic("there is room now")
  buffer.end_input()
  for checker in [names, streets] { buffer.advance(checker, buffer.written()) }
  buffer.release(piece => output.extend(piece.bytes))

  Console.print(output.utf8_lossy())  // At [STREET] today
  if buffer.map.to_new(15) is some(:kept(offset)) { Console.print("{offset}") }  // 12
}
```

demo/main.stet is a whole streaming loop with three real checkers, and is the one to start from:

    stet build demo/main.stet -o tmp/redact
    echo 'Ann Lee (ann@x.org) paid from 12345678' | tmp/redact 'Ann Lee'
    [CLIENT] ([EMAIL]) paid from [ACCOUNT]

## Many documents
Call `begin_document` before each document's bytes, and `release_documents` in place of `release`.
Each document then comes out as an opening, its pieces and a record.

**A checker that's right on one document may be wrong among many.** It has to:
- **Judge and clear one document at a time.** A view that `is_last` ends its document, and more may
  have been written. So advance to the end of that view, and not to `written()`.
- **Notice an end that became known after its last turn.** If it had read all that was written when
  the next document began, `view_from` goes straight on in that one, and no view says `is_last`. So a
  checker that reads ahead of its cursor has to remember its last view's `document`. When the next
  has another number, the old document ended just where that view starts.

An `advance` that would clear bytes of two documents is refused, which stops most checkers that get
this wrong. But the buffer can't know what a checker has read, and takes its word within a document.

```stet
import firm/redaction { Buffer, Checker, Label }

// Hides each line that ends in "(private)". `line` is what it has read beyond its cursor.
type LineChecker { checker: Checker, label: Label, line: List<u8> = [], document: Size? = none }

fn LineChecker.take_turn(edit self, edit buffer: Buffer) {
  loop {
    view = buffer.view_from(@checker, buffer.cursor(@checker) + @line.size)
    if view.document != @document {
      // The last document ended where the reading stopped, though no view may have said so.
      @document = view.document
      @end_line(edit buffer)
      continue
    }

    size = view.bytes.find('\n').map(at => at + 1) else view.bytes.size
    @line.extend(view.bytes[..size])
    if view.is_last or @line.ends_with("\n") { @end_line(edit buffer) }
    if size == 0 { return }
  }
}

fn LineChecker.end_line(edit self, edit buffer: Buffer) {
  (start, text) = (buffer.cursor(@checker), @line.cut('\n').0)
  if text.ends_with("(private)") { buffer.mark(@checker, start, start + text.size, @label) }
  buffer.advance(@checker, start + @line.size)  // Only as far as it has judged.
  @line.clear()
}

fn main() {
  var buffer = Buffer.new(capacity: 64, window: 4, id: 1)
  (checker, label) = (buffer.add_checker("lines"), buffer.add_label("[PRIVATE]", priority: 1))
  var lines = LineChecker { checker, label }

  for (name, text) in [("a.txt", "Offer 40k (private)"), ("b.txt", "Thanks")] {
    buffer.begin_document(name)
    :all = buffer.write(text) else panic("there is room")
    lines.take_turn(edit buffer)
  }

  buffer.end_input()
  lines.take_turn(edit buffer)

  var file = List<u8>()
  buffer.release_documents(event => match event {
    :opening(_) => file.clear()
    :piece(piece) => file.extend(piece.bytes)
    :record(it) => Console.print("{it.name}, {it.label_count} hidden: {file.utf8_lossy()}")
  })
  // a.txt, 1 hidden: [PRIVATE]
  // b.txt, 0 hidden: Thanks
}
```

That checker holds a whole line in the ring, so it needs a ring that's larger than the longest.

demo/split.stet is the one to start from. It streams a folder of any size past the same three
checkers, saves each document as its own file, and prints the log:

    stet build demo/split.stet -o tmp/split
    mkdir tmp/mail; printf Thanks > tmp/mail/a.txt; printf 'ann@x.org wrote to Bo' > tmp/mail/b.txt
    tmp/split tmp/mail tmp/redacted Bo
    0.txt "a.txt" "Thanks": 0 hidden
    1.txt "b.txt" "[EMAIL] wrote to [CLIENT]": 2 hidden by clients [CLIENT], emails [EMAIL]

- **Going in.** Documents are numbered from 0. One may be empty or longer than the ring, and its name
  can be any text. Beginning one is refused wherever input would be, and the first is refused once a
  byte has come in. A full ring doesn't prevent it, so finish a `write` that was stopped before you
  begin the next document.
- **Views.** An offset belongs to the last document that began at or before it. A view has that
  number as its `document`, and stops at its end. `is_last` says that the document is known to end
  there, and `ends_input()` says that the whole input does.
- **Marks and advances.** Offsets count from the start of the whole export. A mark or an `advance`
  with bytes in two documents is refused as `in_two_documents`, if for nothing else. Empty documents
  don't count. To pass many at once, ask for that with `advance_across_documents`.
- **Holdups.** A checker that's named comes with the number and name of the `document` that it's in.
- **Coming out.** An opening is ready once the record before it is out. A record is ready once its
  document has ended and its pieces are out. The buffer isn't done until the last record is out.
- **Records.** One has the `number`, `name`, `first_line`, `old_span`, `new_span`, `label_count` and
  `grounds`. Those are each checker and label that had a mark in the document, even if the label
  lost, ordered by checker and then by label as they were added. Taking the map doesn't affect one.
- **First lines.** A record's is the bytes before its document's first CR or LF, and at most the first
  60, even if that cuts a character. **Marked text is replaced by its label,** as in the output, and
  NOTES.md has the details. The record owns the line, which is a copy, so keep it as long as you like.
- **Older programs** that begin no document have the same answers, but for the wording of
  `input_has_begun`. One that lists every `Refusal` in a `match` needs the new one, and a pattern that
  lists every field of a `View`, a `Laggard` or a `Record` needs `..`. A value that's printed whole
  shows its new fields. One that has documents, and means to pass several in one `advance`, has to
  call `advance_across_documents`.

## The calls
Offsets count bytes from the start of the whole input, and a range leaves out its end. A call that's
refused fails with a `Refusal`, and changes nothing.

| Call | What it does |
|-|-|
| `Buffer.new(capacity, window, id)` | Makes the ring. See below for `window` and `id`. |
| `add_checker(name)` | Adds a checker. All of them, and at least one, come before the input. |
| `add_label(text, priority)` | Adds a replacement text, at any time. It may be empty. |
| `begin_document(name)` | Begins a document here, which ends the one before, and returns its number. |
| `write(bytes)` | Copies in what fits. If that isn't all, says how much it took and what holds it up. |
| `fill(read)` | The same with no copy: `read` puts its bytes straight into the ring. |
| `end_input()` | Says that the input ends here, and so does its last document. |
| `view(checker)` | Shows the bytes at a checker's cursor. `view_from` shows those further ahead. |
| `mark(checker, start, end, label)` | Hides a range that this checker hasn't cleared yet. Marks can come in any order. |
| `advance(checker, offset)` | Clears everything before `offset`, for good. It can't clear bytes of two documents. |
| `advance_across_documents(checker, offset)` | The same, past any number of documents, whether or not the checker has read them. |
| `release(emit)` | Passes `emit` each piece that's ready. If it fails, that piece comes first next time. |
| `release_documents(emit)` | The same, with openings and records. Once a document has begun, `release` panics, since it would lose those. |
| `holdup()` | If the ring is full, names the slowest checker, or the output if a release is all that's needed. |
| `map`, `take_map()` | The offset map, with `to_new`, `to_old` and a list of `replacements`. |
| `written()`, `cursor(checker)`, `cleared()`, `released()`, `is_done()` | Say how far things have got. |

- **Labels.** Marks that overlap, even through other marks, get one label: the highest priority, and
  then the one added first. Marks that only touch stay apart.
- **The window.** A view is one slice, of at least `window` bytes if that many are waiting. For that,
  the first `window - 1` bytes of the ring are mirrored after its end. A checker that finds a match
  cut off by the end of its view should advance only to that match's start, unless the view
  `is_last`. One that needs more than `window` bytes at once has to read on with `view_from`, or it
  may never see them.
- **A range longer than the ring.** Mark it in parts, and advance to one byte before the end of each,
  so that the next can overlap it. The bytes are dropped as they're cleared, and one label comes out.
- **Memory.** Besides the ring, a waiting mark takes 4 bytes, or 24 if it's 512 bytes or longer or
  its label isn't among the first 512. The map takes 40 for each replacement, so on a long stream
  call `take_map()` now and then, and save or drop what it returns. A document with a short name and
  one ground takes about 160 bytes until its record is out, and later documents reuse that memory.
- **Several buffers.** A `Checker` or a `Label` belongs to the buffer that made it, and another buffer
  panics at it. That goes by a 32-bit stamp, made from the buffer's `id` and the checker's name, or
  the label's text and priority. **Buffers with the same id take each other's checkers and labels**
  wherever those match and were added in the same place, however else the buffers differ. So give a
  new id to every buffer that's made, such as a count of them. A document's number won't do, since
  it repeats when a failed run is tried again, just when an old checker is likely to be at hand. The
  id is required, can be anything from 0 to 4,294,967,295, and has no effect on the output or the map.
- **Tasks.** A buffer has one owner and never waits. tests/pace.tests shares one among tasks.

## Speed
Marks are filed by the 16 KiB block that they start in, and are sorted, merged and released a batch
at a time, so neither their order nor the number of checkers matters much. The benchmarks time the
buffer alone on one core. Build them as you would the demo. These are from our test machine.

bench/mail.stet streams 16 GiB of mail and account tables through a 4 MiB ring, past eight checkers
whose marks become 91 million labels. It takes 2.7 s and 20 MiB, of which 14 are the map of 64 MiB
of the export.

bench/main.stet has four checkers that lag by up to three quarters of the ring:

| Marks | 1 MiB ring | 64 MiB ring |
|-|-|-|
| One in 1,000 bytes | 30 GB/s | |
| One in 50 bytes | 4.1 GB/s | 2.7 GB/s, in order or backward |

bench/unusual.stet has loads that miss the fast paths. The slowest habit is to release after every
line while all the checkers keep up, which makes a mark cost about four times as much.

test/many_documents.stet streams 100,000 documents of 4 KiB in 0.04 s. A million that all wait at
once take 0.6 s. A view, a mark or an `advance` finds its document by a binary search among those
that are waiting, and `advance_across_documents` needs no search. A program that begins none pays one
test in each mark, view, advance and release. That's lost in the noise of the first two benchmarks,
and is up to 3% in bench/unusual.stet's load with one checker.

Either demo takes 0.4 s on an 85 MB ledger with 6 million labels, and 0.6 s on 152 MB of mail, with
one client or 5,000. They find all of the names in one pass, so the time goes by the text and the
number of matches. Their table takes up to 1 KB for each byte of the names, and far less for names
that have few different letters.

## What's proved
These hold after any calls that return or fail, with any number of checkers at any pace. For the
proofs only, a buffer remembers all of its input, documents and marks, and all that has come out.
promises.stet states the main results, and is the file to read first.

**The last step out is only tested.** The proofs cover each piece, opening and record as the buffer
makes it and counts it as out. That your `emit` is then handed every one of them, unchanged, isn't
proved. This applies to each rule below about what comes out.

**What comes out**
- **No marked byte is ever released,** and no byte is released before every checker has cleared it.
- Each unmarked byte that has left the ring has come out unchanged, once and in order, even if `emit`
  failed along the way.
- Marks that overlap, even through other marks, come out as one label, which hides just their bytes.
  Marks that only touch stay apart. The text is that of their highest label, as `add_label` was given
  it, and a tie goes to the label that was added first.
- Within a map, `to_new` and `to_old` lead from a kept byte to the same byte on the other side. From
  a byte of a hidden range or of its label, they lead to that replacement, just as it came out.
- `take_map` hands the map over as it is, and the next begins where it ends, so no piece is left out.
- A release gives `emit` nothing but those pieces, openings and records. The proved part is that it
  never makes an extra call of `emit`.
- A release ends, as long as each call of `emit` does. If it succeeds, all that everyone has cleared
  has left the ring. A label still waits only if one of its marks goes on past those bytes.
- `is_done` is true exactly when the input has ended, and all of the output and records are out.

**What goes in**
- The input gains exactly the bytes that `write` took, which are as many as fit. Only `write` and
  `fill` add to it, and only `end_input` ends it.
- Input is refused exactly when there's no checker or the input has ended, though `fill` also fails
  if its reader fails or miscounts. If the ring has room, that reader is given some space.
- A mark is accepted exactly when it's a range that isn't empty, has been written, starts at or after
  its checker's cursor and isn't in two documents. A refused mark or advance changes nothing.
- An advance is accepted exactly when its offset is from its checker's cursor to the end of what's
  written, and it either clears bytes of at most one document or is `advance_across_documents`.
- A byte doesn't change while it's held. A view has the input's bytes for its offsets, is as long as
  the window promises unless its document ends first, and allocates nothing.
- `fill` and `holdup` report a full ring exactly when it's full. A holdup names a checker that hasn't
  cleared the oldest byte, and of several, the one added first. If there's none, it names the output.
- No call takes a checker or a label without its own buffer's stamp. So a buffer never takes those of
  a buffer with another id that's set up just like it.

**Documents**
- Beginning one is accepted exactly when input would be, unless it's the first and a byte has come in.
  It starts where the input has got to, and its start and name never change.
- **No call clears bytes of two documents,** except `advance_across_documents`.
- Openings and records come out by turns, each once and in order, even if `emit` failed along the way.
  Every piece comes between the opening and the record of its own document, and none spans two.
- **A record has every ground of its document and no other,** once each and in order. It has that
  document's number, name and old span.
- **A record's first line has no byte that's marked, uncleared or another document's.** It has at most
  60 bytes and no line break. It's made only of the output for the start of that document's first
  line, in order. That it leaves none of that out is only tested.
- A release that succeeds leaves behind no opening or record that's ready.
- A view has the number of its offset's document, has no byte of another, and says exactly whether
  that document and the input end there. A holdup has the number and name of its checker's document.

**Where the proofs stop**
- They don't rule out a panic. Indexes, sums and stamps are checked at run time.
- Releases and `fill` are proved with stand-ins for your code, in proved.stet: an `emit` that may fail
  at any call, and a reader that may write anything, miscount or fail. That `fill` gives space to a
  reader, accepts its bytes and adds just those is proved for a reader that counts them rightly.
- They assume the claims of Stet's own sorts and heap.
- They don't say that a checker reads what it clears, or finds what it should.
- They don't tell apart buffers that have the same id (see "Several buffers" above). With different
  ids, two unlike checkers or labels could have one stamp by chance, about once in four billion.

## What's only tested
- **That a released slice isn't a copy.** tests/copies.tests counts the bytes that are allocated.
- **That proper calls never panic,** and that another buffer's checker or label does
  (tests/foreign.tests).
- **That a program doesn't build if it makes a buffer without an id** (test/needs_id.sh).
- **A record's new span and count of labels,** and the number and name in an opening.
- **That a first line leaves nothing out,** and so is the same however the input was cut, whatever the
  checkers' pace, and however often the output fails.
- That a document's output equals what it would be alone. The plain version redacts each by itself.
- That the example's `LineChecker` hides the same lines at any pace (tests/advances.tests).
- That calls stay quick with a million documents waiting (test/many_documents.stet). That memory
  doesn't grow with finished documents was measured by hand: 20 million took no more than 100,000.
- That the id has no effect on the output or the map. The comparison with a plain version draws it.
- That hidden bytes are zeroed, where kept text is cut into slices, which `Refusal` a call gets, and
  that `replacements` has no entry besides those that lookups find.
- The demos, and their checkers. NOTES.md says what those hide. That includes one line in the log for
  each document, whatever its name and text, and their speed (test/demo_speed.sh).

tests/model.tests and tests/stream.tests compare the package with plain versions on generated runs,
which have refused calls and up to 256 checkers. A script streams 5 GiB and checks every byte of the
output (test/large.stet).
