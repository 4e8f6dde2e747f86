// The steps of `Buffer.release_documents` that come before and after a document's pieces.

part of redaction

// How much has come out, in bytes and in labels.
data Totals { size: Size = 0, label_count: Size = 0 }

fn Buffer.totals(self) -> Totals {
  Totals { size: @map.new_span.end, label_count: @taken_label_count + @map.replacements.size }
}

// Returns where the oldest waiting document ends, if there is one and it has ended.
fn Buffer.oldest_document_end(self) -> Size? {
  if @documents.closed() == @documents.count { return none }
  if @documents.next_start(@documents.closed()) is some(start) { return start }
  if @has_input_ended { @written() } else { none }
}

fn Buffer.release_opening<E>(edit self, emit: fn(Event) fails E) fails E {
  emit(:opening(@documents.get(@documents.closed())))
  @documents.open_oldest()
}

fn Buffer.release_record<E>(edit self, emit: fn(Event) fails E) fails E {
  emit(:record(@oldest_record()))
  @documents.close_oldest()
  @recorded = @totals()
}

fn Buffer.oldest_record(self) -> Record {
  number = @documents.closed()
  totals = @totals()
  Record {
    number,
    name: @documents.get(number).name,
    old_span: Span { start: @documents.start(number), end: @released() },
    new_span: Span { start: @recorded.size, end: totals.size },
    label_count: totals.label_count - @recorded.label_count,
    grounds: @documents.grounds(number).map(((checker, label)) => {
      Ground { checker: @checker_at(checker), label: @labels.at(label) }
    }),
  }
}
