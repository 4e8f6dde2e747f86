// The steps of `Buffer.release_documents` that give a document its opening and its record.

part of redaction

// How much has come out, in bytes and in labels.
data Totals { size: Size = 0, label_count: Size = 0 }

fn Buffer.totals(self) -> Totals {
  Totals { size: @map.new_span.end, label_count: @taken_label_count + @map.replacements.size }
}

// Returns where the oldest waiting document ends, if there is one and it has ended.
fn Buffer.oldest_document_end(self) -> Size? {
  claim every offset: Size {
    (result == offset)
      == (@documents.closed() < @documents.count and @ends_at(@documents.closed(), offset))
  }

  if @documents.closed() == @documents.count { return none }
  if @documents.next_start(@documents.closed()) is some(start) { return start }
  if @has_input_ended { @written() } else { none }
}

fn Buffer.release_opening<E>(edit self, emit: fn(Event) fails E) fails E {
  proved require @documents.closed() < @documents.count and not @documents.is_open
  claim if succeeds { @documents.is_open } else { identical(self, old self) }
  claim @documents.closed() == (old @documents).closed()

  emit(:opening(@documents.get(@documents.closed())))
  @documents.open_oldest()
  @openings = proof_only(@openings + [Opened { pieces: @outlet.sent.size }])
}

fn Buffer.release_record<E>(edit self, emit: fn(Event) fails E) fails E {
  proved require @documents.is_open and @ends_at(@documents.closed(), @released())
  claim if succeeds {
    @documents.closed() == (old @documents).closed() + 1
  } else {
    identical(self, old self)
  }

  // No label of this document is still waiting.
  claim @outlet.old_end() == @released()

  prove not merging.is_crossed(@released(), @marks.pushed)
  emit(:record(@oldest_record()))
  @documents.close_oldest()
  @first_line = FirstLine.starting_at(@ring.start)
  @recorded = @totals()
}

fn Buffer.oldest_record(self) -> Record {
  proved require @documents.is_open and @ends_at(@documents.closed(), @released())
  claim result.number == @documents.closed() and result.name == @documents.names[result.number]
  claim result.old_span == Span { start: @documents.starts[result.number], end: @released() }

  // Its first line is made of the shares, and those are for the first line of its own document.
  claim is_line_of(result.first_line, joined(@first_line.shares))
  claim is_line_of(
    @ring.input[@first_line.start..@first_line.end],
    @ring.input[result.old_span.start..result.old_span.end],
  )

  // It has every ground of its document and no other, once each and in order.
  claim every it in result.grounds { @has_checker(it.checker) and @labels.has(it.label) }
  claim every ground: GroundIndex {
    (any it in result.grounds { it.index() == ground })
      == @documents.has_ground(result.number, ground)
  }

  claim every at in 1..result.grounds.size {
    result.grounds[at - 1].index() < result.grounds[at].index()
  }

  number = @documents.closed()
  totals = @totals()
  Record {
    number,
    name: @documents.get(number).name,
    first_line: @first_line.bytes(),
    old_span: Span { start: @documents.start(number), end: @released() },
    new_span: Span { start: @recorded.size, end: totals.size },
    label_count: totals.label_count - @recorded.label_count,
    grounds: @documents.grounds(number).map(((checker, label)) => {
      Ground { checker: @checker_at(checker), label: @labels.at(label) }
    }),
  }
}

// Claims are written in terms of these definitions, which are never compiled.

// An opening came out after this many pieces.
spec data Opened { pieces: Int }

spec fn Ground.index(self) -> GroundIndex { (@checker.index, @label.index) }
