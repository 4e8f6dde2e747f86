# Reviews

## 2027-01-08, of 69b2e42
I found one bug, which is the splitting demo's speed, and none in the package itself.

### Bug: the splitting demo takes minutes on a table of accounts
Input: a folder with one ledger of 30 million rows (1.3 GB).

    mkdir -p tmp/in
    awk 'BEGIN { for (i = 0; i < 30000000; i++)
      printf "%d,%d,user%d@x.org,%d.50\n", 10000000 + i, 70000000 + i, i, i % 1000 }' > tmp/in/ledger.csv
    time tmp/redact < tmp/in/ledger.csv > tmp/one.txt
    time tmp/split tmp/in tmp/out

- **Right answer:** seconds. demo/main.stet has the same checkers, and saves the same bytes to the
  same disk in 7.7 s. SPEC.md is about huge exports, and README.md says that demo/split.stet is the
  one to start from, for a folder of any size.
- **What it did:** it took 2 min 33 s, which is 20 times as long. Two minutes of that were system
  time. The file and the log were right. With 2 million rows (85 MB), it's 10.5 s against 0.4 s.

### For the owner to decide
README.md or NOTES.md gives the rule behind each of these. I tried them, and they could hurt a user.
1. **A file's name goes into the log unredacted.** With the client `Ann Lee`, a file called
   `Ann Lee ann@x.org.eml` is logged under that name, beside a first line that says `[CLIENT]`.
2. **The demos miss text in forms that are common in mail, and still exit with 0.** With the client
   `Ann Lee`, these all come out whole: `ANN LEE`, the name wrapped over two lines, `Ann=20Lee`,
   base64, and `1234-5678`. In UTF-16, `Ann Lee ann@x.org 12345678` loses only its @. And
   `"ann lee"@x.org` becomes `"ann lee"[EMAIL]`.
3. **One long word with an @ stops the whole export.** Of three files, the second had such a word of
   5,002 bytes. The third was never saved. The error, "the word at byte 6 is too long to check", names
   no file, and counts from the start of the export: the word was at byte 0 of its file.
4. **A first line has labels where the ticket asks for the document's own bytes.** That's the open
   question in NOTES.md. I'd keep the labels, since the log would otherwise show marked text.

### What I tried
- **The package, on 1,500 exports built from known answers.** They had rings of 1 to 70,000 bytes, up
  to 700 labels with tied and extreme priorities, empty labels, chains of marks longer than the ring,
  hidden line breaks, empty documents, both `write` and `fill`, and an output that failed up to half
  the time. Every view's bytes, output, opening, record, first line and kept offset was right.
- **Its times, on 13 loads of 16 MiB,** which varied the ring, the window, the sizes of documents and
  marks, 5,000 marks in one place, a release after every byte, a failing output and 1,000 checkers.
  None took a second.
- **Both demos, against a model in Python,** on 80 random exports with overlapping names, bytes that
  aren't UTF-8, text that looks like a label, and words at the window's limit. They all agreed.
- **The demos in odd places:** 100,000 files, the same content twice, odd file names, links, a
  subfolder, a named pipe, a target that is the source or is inside it, a full standard output, and
  one piped into itself. Each gave the right answer or stopped with an error. A byte of a file's name
  that isn't UTF-8 is logged as a private-use character, such as U+10FEE9 for E9.
- **Four slips in a scratch copy, to test what's called proved.** `release` dropped some pieces.
  `release_documents` cut pieces to one byte, skipped an opening, and gave each record no grounds and
  the next document's raw bytes as its first line. `stet prove proved.stet` still proved all 326
  claims, though 35 tests failed. So what `emit` is handed is tested, and isn't proved.

## 2027-01-08, a second review, of 47e54b6
I found two more bugs. The first lets confidential text out with no warning. The code is as it was
at the review above, so that one's bug is still open too.

### Bug 1: a checker that's right without documents lets text out once there are some
README.md says "Checkers need no change", and the ticket that added documents asked that "today's
checkers work unchanged". Two ordinary checkers don't. Each view is as README.md describes it, and
no marked byte comes out. The demos' own checkers aren't affected.

**a. One that clears the rest of the input at its last view.** Without documents, a view that
`is_last` always ends at `written()`, so this is right:

    view = buffer.view(names)
    // Mark each "Ann" in view.bytes, and then:
    held_back = view.start + max(view.bytes.size - 2, 0)
    buffer.advance(names, if view.is_last { buffer.written() } else { held_back })

Input: capacity 32 and window 4. Begin a document and write `Thanks`, begin another and write
`Ann wrote`, and end the input. Give the checker a turn, and call `release_documents`.
- **Right answer:** the second document comes out as `[NAME] wrote`, or waits for the checker.
  That's what the same checker gives it alone, and with no `begin_document` it hides `Ann` too.
- **What it did:** it came out as `Ann wrote`, which the checker was never shown. Its record has
  that first line and no labels, and the buffer is done.

**b. One that reads on with `view_from`,** as README.md advises for text longer than the window. It
hides each line that ends in `(private)`. It remembers how far it has read, and calls `view_from`
there until it has seen all that's written. A line ends at a line feed or at a view that `is_last`,
and only then does it mark and advance.

Input: capacity 64 and window 4. The documents are `Offer 40k (private)` and `Thanks\n`. The checker
has a turn after each write, and after the input has ended.
- **Right answer:** `[X]` and `Thanks\n`. That's what it gives each alone, at every pace that I tried.
  It gives the two documents that too, if its first turn comes after all of the input.
- **What it did:** `Offer 40k (private)` came out whole, with no labels in its record. The checker
  never got a view that said that the first document had ended. With `Thanks` and then
  `Pay 9k (private)\n`, its mark was refused as `in_two_documents`. Writes of 1, 3 and up to 64
  bytes all did the same.

### Bug 2: the demo takes minutes with a whole firm's clients
Input: 5,000 clients' names, and 1 GB of mail that has one of them. In bash:

    s='an be ca do el fi ga ha in jo ka le ma ne or pa ri sa te vi'
    for a in $s; do for b in $s; do for c in $s; do echo "${a^}$b ${c^}$b$a"; done; done; done |
      head -5000 > tmp/names
    yes 'Dear Anna, the papers came in on time, and we have sent one to Bean Caanbe.' |
      head -c 1000000000 > tmp/mail.txt
    mapfile -t names < tmp/names
    time tmp/redact "${names[@]}" < tmp/mail.txt | md5sum

- **Right answer:** seconds. `grep -Fof tmp/names` finds the same 13 million matches in 4 s, and the
  demo gives the same output in 5 s if it's given just `Bean Caanbe`. SPEC.md is about huge exports.
- **What it did:** it took 1 min 41 s for that one GB, and the output was right. On 200 MB of more
  varied text, it took 1.4 s with 100 names, 5 s with 1,000 and 25 s with 5,000. demo/split.stet has
  the same checker, but I didn't time it.

### For the owner to decide
1. **A piece that failed can come back longer.** README.md says "that piece comes first next time".
   Write `abcdefgh`, advance to 3, fail at `abc` and advance to 8, and the next offer is `abcdefgh`.
   An output that saved `abc` before it failed, and so skips the retry, would lose `defgh`.
2. **With the same id, an old checker clears a new buffer.** README.md warns of this. A checker from
   an earlier buffer with id 1 advanced a new one with id 1, and `Ann Lee` came out unread. With id
   2 it panicked, as it should.
3. **The splitting demo's files can be read by anyone.** A file of mode 600 in a folder of mode 700
   was saved as 644 in a folder of 755, with whatever the checkers missed.
4. **A first line can garble the log.** U+0085, U+2028, U+009B and U+202E are printed as they are.
   A first line with the first two made one entry into three lines for Python's `splitlines`, and
   one of them was `7.txt: 0 hidden`. Whoever sent the mail chooses that text.
5. **What's added to a file while the splitting demo reads it is left out,** and the demo exits
   with 0. A file that's cut short stops it with an error.
6. **A subfolder loses the good files before it.** With three small files and then a subfolder, the
   splitting demo stopped with an error, as NOTES.md says, and had saved none of the three.

### What I tried
- **The package as a user gets it,** by `stet add`. Both programs in README.md print what it says.
- **3,000 exports built from known answers,** for the map and the ring's free space. They had rings
  of 2 to 100,000 bytes, readers that scribbled and then failed or miscounted, a failing output, and
  `take_map` at random times. `fill` never showed a hidden byte. `to_new` and `to_old` were right at
  every offset, in maps of up to 4,075 replacements, and so were `view_from` and each holdup.
- **Eleven large loads,** with 4 million marks that were tied, nested or backward, a million labels
  in one document, and a million waiting documents. None took over 3.5 s, but for a 5 GiB ring with
  one mark of 4 GiB, which took 8 s.
- **The demos,** with input or output that paused for 70 s, pipes that don't block, closed input,
  signals, a limit on file size, a second run into the same folder, hidden files, clients whose
  names look like flags, and names that aren't UTF-8. Each was right or stopped with an error.
