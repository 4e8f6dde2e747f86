# Notes

## Open questions
None.

## Rules that must always hold
1. No byte is released before every checker has cleared it.
2. No marked byte is ever released, in a piece or in a record.
3. Unmarked bytes come out unchanged and in order, and none is lost or repeated.
4. A full ring stops the input, overwrites nothing, and names the checker that holds it up.
5. Marks that overlap come out as one label, the one with the highest priority, whatever the pace
   of the checkers.
6. The map leads from each old offset to the same byte in the output, or to its label, and back.
7. The buffer itself never stalls: whatever everyone has cleared can leave, even in the middle of a
   mark that is longer than the ring.
8. Untouched text is never copied on its way out: a released slice is the ring's own memory.
9. Every buffer has an id from its caller, and never acts on a checker or a label that lacks the
   stamp that this id gives it. So it never takes those of a buffer with another id that's set up
   just like it. Nothing is drawn at random, so importing the package needs no grant.
10. Every document comes out once, in order, between its own opening and record, with just the
    output that its marks would give it in a buffer of its own.
11. A record has every ground of its document and no other, whatever the checkers' pace, and however
    often the output fails.
12. A record's first line has at most 60 bytes, no CR or LF and no byte of another document. It's
    the same however the input was cut into writes, whatever the checkers' pace, and however often
    the output fails. It's the one exception to rule 8, since it has to outlast the ring.
    - It ends at its document's first line break or after its 60th byte, even if that's hidden. A
      range that starts before there gives the line its label, and a later one gives nothing.
    - Once it has its labels, it's cut again: at 60 bytes, even inside a label, or at a line break
      in a label's text. It doesn't take in more of the document if the labels made it shorter.
13. No advance clears bytes of two documents, unless its caller expressly asked for that.
14. Memory grows only with the documents whose records aren't out yet, and calls stay quick when
    very many are waiting.
15. Each document has exactly one line in the splitting demo's log, whatever its name and text.

## Other rules
### The package
- `Buffer.new` allocates the whole ring at once. A capacity that can't be allocated stops the
  program, and isn't a `Refusal`.
- Besides the ring, a waiting mark takes 4 bytes, or 24 if it's 512 bytes or longer or its label
  isn't among the first 512. The map takes 40 for each replacement. A document with a short name and
  one ground takes about 160 until its record is out.
- A buffer has one owner and never waits. tests/pace.tests shows how tasks can share one.
- An id can be any `u32`. A stamp has 32 bits, and is made from the id and the checker's name, or the
  label's text and priority. So two that are unlike can match by chance, about once in four billion.
- Input is refused until there is a checker, and once it has ended. `fill` also fails if its reader
  fails or miscounts, and adds nothing.
- A checker can be added until the first byte comes in, even if documents have begun. A label can be
  added at any time, and its text may be empty.
- Marks can come in any order. One has to be a range that isn't empty and has been written, and an
  advance can go anywhere from its checker's cursor to the end of what's written.
- A range that's longer than the ring is marked in parts. If the checker advances to one byte before
  the end of each, the next can overlap it, and one label comes out.
- A mark behind its checker's own cursor is refused even if those bytes are still in the ring, so
  that the answer doesn't depend on the other checkers' pace.
- A hidden range enters the map when its label comes out. Until then its offsets find nothing, even
  if some of its bytes have left the ring.
- Hidden bytes are zeroed as they leave, in the mirror too, so the space that `fill` offers never
  shows them. Those that are still held when a buffer is dropped aren't zeroed.
- The buffer knows nothing of encodings. A mark or a slice can end inside a UTF-8 character, and the
  text of a label isn't checked.

### Documents
- A document may be empty or longer than the ring. Its number counts from 0. Its name can be any
  text, and is in the opening, the record and a holdup as given.
- Beginning one is refused wherever input would be, and the first is refused once a byte has come in.
  A full ring doesn't prevent it. Once one has begun, `release` panics, since it would lose records.
- An offset belongs to the last document that began at or before it. So a checker at the end of one
  document is in the next, and is never shown an empty one, unless that's the last.
- A view stops at the end of its document. Its `ends_input()` is true where the input's last byte
  ends, even if empty documents follow.
- A mark or an advance is refused as `in_two_documents` only if there's no other reason to refuse it.
  Empty documents don't count.
- An opening is ready once the record before it is out. A record is ready once its document has ended
  and its pieces are out. A release that succeeds leaves none behind that's ready.
- A record's grounds include labels that lost, and are ordered by checker and then by label, as those
  were added. Its count of labels includes those whose text is empty. Taking the map affects neither.

### Both demos
- Where marks overlap, `[EMAIL]` outranks `[ACCOUNT]`, which outranks `[CLIENT]`.
- They exit with 2, before they make any output or folder, unless each client's name has from 1 to
  4,096 bytes.
- They find all of the names in one pass, so 5,000 clients take about as long as one.
- They stop with an error, before any output, if their table of clients' names would take more than
  4 GB. That needs some 4 MB of names, which is more than a command line usually holds.
- They hide the whole word around an @, even where that's too much. A word ends at an ASCII space or
  control, or at one of `"(),:;<>[\]|`. So other punctuation beside an address is hidden with it,
  and in text that has no spaces, such as Chinese, a whole paragraph can be.
- They stop with an error at such a word, or a number, of 4,096 bytes or more, since they can't hold
  one in their window. Other words can have any length. The error gives the word's first byte, or
  one inside it if its first part was cleared before its @ came into view.

### The splitting demo
- It takes a folder's files in the order of their names. It stops with an error at a subfolder, or
  rather than write over a file. After an error, a file that has no line in the log is incomplete or
  missing, even if it came before the one at fault.
- A saved file gets the usual permissions for a new file, and not those of its source. Whatever is
  added to a source while it's being read is left out, with no error.
- Its log quotes a name or a first line as JSON does, and also writes these as `\u` and four
  lowercase hex digits: U+007F to U+009F, U+061C, U+200E, U+200F, U+2028 to U+202E, and U+2066 to
  U+2069. The saved files have them as they were.
- Its error for a word that's too long names the file, quoted as in the log, and counts from that
  file's start.
