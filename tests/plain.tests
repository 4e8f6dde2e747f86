// The plain version. It keeps the whole document and every mark, works a byte at a time, and shares
// no code with the package.

pub data PlainLabel { text: Text, priority: Int }
pub data PlainMark { start: Int, end: Int, label: Int }

// One unmarked byte, or one range that's hidden behind a label.
pub data Part { start: Int, end: Int, output: List<u8>, label: Int? }

pub data Plain {
  labels: List<PlainLabel>,
  cursors: List<Int>,
  document: List<u8> = [],
  marks: List<PlainMark> = [],
}

pub fn Plain.cleared(self) -> Int { @cursors.min() else panic("there is always a checker") }

// Everything that should be out once all that's cleared has been released.
pub fn Plain.parts(self) -> List<Part> {
  var parts = List<Part>(), start = 0
  while start < @cleared() {
    var end = start + 1
    while @marks.any(mark => mark.start < end < mark.end) { end += 1 }
    if end > @cleared() { break }

    inside = @marks.filter(mark => start <= mark.start < end).map(mark => mark.label)
    label = inside.max_by(each => (@labels[each].priority, -each))
    output = if label is some(best) { @labels[best].text.bytes } else { @document[start..end] }
    parts.push(Part { start, end, output, label })
    start = end
  }

  parts
}
