# Reviews

## 2027-01-08, of 69b2e42
I found one bug, which is the splitting demo's speed, and none in the package itself.

### Bug: the splitting demo takes minutes on a table of accounts
Input: a folder with one ledger of 30 million rows (1.3 GB).

    mkdir -p tmp/in
    awk 'BEGIN { for (i = 0; i < 30000000; i++)
      printf "%d,%d,user%d@x.org,%d.50\n", 10000000 + i, 70000000 + i, i, i % 1000 }' > tmp/in/ledger.csv
    time tmp/redact < tmp/in/ledger.csv > tmp/one.txt
    time tmp/split tmp/in tmp/out

- **Right answer:** seconds. demo/main.stet has the same checkers, and saves the same bytes to the
  same disk in 7.7 s. SPEC.md is about huge exports, and README.md says that demo/split.stet is the
  one to start from, for a folder of any size.
- **What it did:** it took 2 min 33 s, which is 20 times as long. Two minutes of that were system
  time. The file and the log were right. With 2 million rows (85 MB), it's 10.5 s against 0.4 s.

### For the owner to decide
README.md or NOTES.md gives the rule behind each of these. I tried them, and they could hurt a user.
1. **A file's name goes into the log unredacted.** With the client `Ann Lee`, a file called
   `Ann Lee ann@x.org.eml` is logged under that name, beside a first line that says `[CLIENT]`.
2. **The demos miss text in forms that are common in mail, and still exit with 0.** With the client
   `Ann Lee`, these all come out whole: `ANN LEE`, the name wrapped over two lines, `Ann=20Lee`,
   base64, and `1234-5678`. In UTF-16, `Ann Lee ann@x.org 12345678` loses only its @. And
   `"ann lee"@x.org` becomes `"ann lee"[EMAIL]`.
3. **One long word with an @ stops the whole export.** Of three files, the second had such a word of
   5,002 bytes. The third was never saved. The error, "the word at byte 6 is too long to check", names
   no file, and counts from the start of the export: the word was at byte 0 of its file.
4. **A first line has labels where the ticket asks for the document's own bytes.** That's the open
   question in NOTES.md. I'd keep the labels, since the log would otherwise show marked text.

### What I tried
- **The package, on 1,500 exports built from known answers.** They had rings of 1 to 70,000 bytes, up
  to 700 labels with tied and extreme priorities, empty labels, chains of marks longer than the ring,
  hidden line breaks, empty documents, both `write` and `fill`, and an output that failed up to half
  the time. Every view's bytes, output, opening, record, first line and kept offset was right.
- **Its times, on 13 loads of 16 MiB,** which varied the ring, the window, the sizes of documents and
  marks, 5,000 marks in one place, a release after every byte, a failing output and 1,000 checkers.
  None took a second.
- **Both demos, against a model in Python,** on 80 random exports with overlapping names, bytes that
  aren't UTF-8, text that looks like a label, and words at the window's limit. They all agreed.
- **The demos in odd places:** 100,000 files, the same content twice, odd file names, links, a
  subfolder, a named pipe, a target that is the source or is inside it, a full standard output, and
  one piped into itself. Each gave the right answer or stopped with an error. A byte of a file's name
  that isn't UTF-8 is logged as a private-use character, such as U+10FEE9 for E9.
- **Four slips in a scratch copy, to test what's called proved.** `release` dropped some pieces.
  `release_documents` cut pieces to one byte, skipped an opening, and gave each record no grounds and
  the next document's raw bytes as its first line. `stet prove proved.stet` still proved all 326
  claims, though 35 tests failed. So what `emit` is handed is tested, and isn't proved.
