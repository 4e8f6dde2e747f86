// How a view is made, and what makes it a true one.

part of redaction

fn Buffer.view_at(self, offset: Size) -> View {
  claim result.start == offset and @is_true_view(result)

  bytes = @ring.view(offset)
  view = View {
    bytes,
    start: offset,
    is_last: @has_input_ended and offset + bytes.size == @written(),
  }

  if unlikely(@has_documents()) { @within_document(view) } else { view }
}

// Numbers a view, and stops it where its document ends. unlikely.stet says why it's `simd`.
simd fn Buffer.within_document(self, view: View) -> View {
  proved require @documents.can_find(view.start)

  document = @documents.number_at(view.start)
  if @documents.next_start(document) is some(end) and end <= view.start + view.bytes.size {
    bytes = view.bytes[..end - view.start]
    ends_only_document = not @has_input_ended or end < @written()
    View { ..view, bytes, is_last: true, document, ends_only_document }
  } else {
    View { ..view, document }
  }
}

// Claims are written in terms of this definition, which is never compiled.

spec fn Buffer.is_true_view(self, view: View) -> Bool {
  end = view.start + view.bytes.size
  @ring.shows(view.start, view.bytes)
    and (view.is_last or view.bytes.size >= min(@ring.window(), @ring.end - view.start))
    and view.ends_input() == (@has_input_ended and end == @ring.end)
    and @documents.is_in_one(view.start, end)
    and if view.document is some(number) {
      @documents.owns(number, view.start) and view.is_last == @ends_at(number, end)
    } else {
      @documents.starts.is_empty() and view.is_last == view.ends_input()
    }
}
