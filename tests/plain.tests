// The plain version. It keeps the whole input and every mark, works a byte at a time, and shares
// no code with the package.

pub data PlainLabel { text: Text, priority: Int }
pub data PlainMark { start: Int, end: Int, label: Int, checker: Int }
pub data PlainDocument { name: Text, start: Int }

// A ground is a checker and a label.
pub data PlainRecord {
  number: Int,
  name: Text,
  first_line: List<u8>,
  old_span: (Int, Int),
  new_span: (Int, Int),
  label_count: Int,
  grounds: List<(Int, Int)>,
}

pub type PlainEvent = opening(Int, Text) | byte(u8) | label(Int) | record(PlainRecord)

// One unmarked byte, or one range that's hidden behind a label.
pub data Part { start: Int, end: Int, output: List<u8>, label: Int? }

pub data Plain {
  labels: List<PlainLabel>,
  cursors: List<Int>,
  input: List<u8> = [],
  marks: List<PlainMark> = [],
  documents: List<PlainDocument> = [],
}

pub fn Plain.cleared(self) -> Int { @cursors.min() else panic("there is always a checker") }

// Everything that should be out once all that's cleared has been released.
pub fn Plain.parts(self) -> List<Part> {
  var parts = List<Part>(), start = 0
  while start < @cleared() {
    var end = start + 1
    while @marks.any(mark => mark.start < end < mark.end) { end += 1 }
    if end > @cleared() { break }

    inside = @marks.filter(mark => start <= mark.start < end).map(mark => mark.label)
    label = inside.max_by(each => (@labels[each].priority, -each))
    output = if label is some(best) { @labels[best].text.bytes } else { @input[start..end] }
    parts.push(Part { start, end, output, label })
    start = end
  }

  parts
}

pub fn Plain.number_at(self, offset: Int) -> Int? {
  @documents.find_last_where(document => document.start <= offset)
}

// Where a document ends, if it has.
pub fn Plain.end_of(self, number: Int, has_input_ended: Bool) -> Int? {
  if @documents.get(number + 1) is some(next) { return next.start }
  if has_input_ended { @input.size } else { none }
}

// Everything that the documents should have given once all that's ready has been released.
pub fn Plain.events(self, has_input_ended: Bool) -> List<PlainEvent> {
  var events = List<PlainEvent>(), new_start = 0
  for number, PlainDocument { name, start } in @documents {
    known_end = @end_of(number, has_input_ended)
    alone = @cut_out(start, known_end else @input.size)
    parts = alone.parts()
    events.push(:opening(number, name))
    for part in parts {
      events.push(if part.label is some(label) { :label(label) } else { :byte(part.output[0]) })
    }

    end = known_end else break
    if end > @cleared() { break }
    new_end = new_start + parts.sum(part => part.output.size)
    var grounds = alone.marks.map(mark => (mark.checker, mark.label)).sorted()
    grounds.dedup()
    events.push(:record(PlainRecord {
      number,
      name,
      first_line: alone.first_line(),
      old_span: (start, end),
      new_span: (new_start, new_end),
      label_count: parts.count(part => part.label is not none),
      grounds,
    }))

    new_start = new_end
  }

  events
}

// The input's own first line, with a label for each range that starts in it. That still has to be
// one line of at most 60 bytes.
fn Plain.first_line(self) -> List<u8> {
  size = line_of(@input).size
  line_of(@parts().filter(part => part.start < size).flat_map(part => part.output))
}

fn line_of(bytes: [u8]) -> List<u8> {
  var line = List<u8>()
  for byte in bytes {
    if byte is '\r' | '\n' or line.size == 60 { break }
    line.push(byte)
  }

  line
}

// One document and its marks, as if it had a buffer of its own.
fn Plain.cut_out(self, start: Int, end: Int) -> Plain {
  marks = @marks.filter(mark => start <= mark.start < end)
  Plain {
    labels: @labels,
    cursors: [min(@cleared(), end) - start],
    input: @input[start..end],
    marks: marks.map(mark => PlainMark {
      ..mark,
      start: mark.start - start,
      end: mark.end - start,
    }),
  }
}
