# Notes

## Open questions
None.

## Rules that must always hold
1. No byte is released before every checker has cleared it.
2. No marked byte is ever released, in a piece or in a record.
3. Unmarked bytes come out unchanged and in order, and none is lost or repeated.
4. A full ring stops the input, overwrites nothing, and names the checker that holds it up.
5. Marks that overlap come out as one label, the one with the highest priority, whatever the pace
   of the checkers.
6. The map leads from each old offset to the same byte in the output, or to its label, and back.
7. The buffer itself never stalls: whatever everyone has cleared can leave, even in the middle of a
   mark that is longer than the ring.
8. Untouched text is never copied on its way out: a released slice is the ring's own memory.
9. Every buffer has an id from its caller, and never acts on a checker or a label that lacks the
   stamp that this id gives it. So it never takes those of a buffer with another id that's set up
   just like it. Nothing is drawn at random, so importing the package needs no grant.
10. Every document comes out once, in order, between its own opening and record, with just the
    output that its marks would give it in a buffer of its own.
11. A record has every ground of its document and no other, whatever the checkers' pace, and however
    often the output fails.
12. A record's first line has at most 60 bytes, no line break and no byte of another document. It's
    the same however the input was cut into writes, whatever the checkers' pace, and however often
    the output fails. It's the one exception to rule 8, since it has to outlast the ring.
    - It ends at its document's first line break or after its 60th byte, even if that's hidden. A
      range that starts before there gives the line its label, and a later one gives nothing.
    - Once it has its labels, it's cut again: at 60 bytes, even inside a label, or at a line break
      in a label's text. It doesn't take in more of the document if the labels made it shorter.
13. No advance clears bytes of two documents, unless its caller expressly asked for that.
14. Memory grows only with the documents whose records aren't out yet, and calls stay quick when
    very many are waiting.
15. Each document has exactly one line in the splitting demo's log, whatever its name and text.

## Other rules
### The package
- `Buffer.new` allocates the whole ring at once. A capacity that can't be allocated stops the
  program, and isn't a `Refusal`.
- A mark behind its checker's own cursor is refused even if those bytes are still in the ring, so
  that the answer doesn't depend on the other checkers' pace.
- A hidden range enters the map when its label comes out. Until then its offsets find nothing, even
  if some of its bytes have left the ring.
- Hidden bytes are zeroed as they leave, in the mirror too, so the space that `fill` offers never
  shows them. Those that are still held when a buffer is dropped aren't zeroed.
- A checker can be added until the first byte comes in, even if documents have begun.
- A view says that the input ends where its last byte does, even if empty documents follow.
- A checker whose cursor is at the end of one document and the start of the next is in the next. So
  it's never shown an empty document, unless that's the last one.
- A record's count of labels includes those whose text is empty.
- A document's name isn't checked or redacted. It's in the opening, the record and a holdup as given.
- The buffer knows nothing of encodings. A mark or a slice can end inside a UTF-8 character, and the
  text of a label isn't checked.

### Both demos
- They match a client's name byte for byte, so its case and encoding have to be the input's.
- They stop with an error, before any output, if their table of clients' names would take more than
  4 GB. That needs some 4 MB of names, which is more than a command line usually holds.
- They hide the whole word around an @, even where that's too much. A word ends at an ASCII space or
  control, or at one of `"(),:;<>[\]|`. So other punctuation beside an address is hidden with it,
  and in text that has no spaces, such as Chinese, a whole paragraph can be.
- They stop with an error at such a word, or a number, of 4,096 bytes or more, since they can't hold
  one in their window. Other words can have any length. The error gives the word's first byte, or
  one inside it if its first part was cleared before its @ came into view.

### The splitting demo
- It takes a folder's files in the order of their names. It stops with an error at a subfolder, or
  rather than write over a file. After an error, a file that has no line in the log is incomplete.
- Its log quotes a name or a first line as JSON does, and also writes these as `\u` and four
  lowercase hex digits: U+007F to U+009F, U+061C, U+200E, U+200F, U+2028 to U+202E, and U+2066 to
  U+2069. The saved files have them as they were.
- Its error for a word that's too long names the file, quoted as in the log, and counts from that
  file's start.
