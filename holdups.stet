// Finds who or what holds up a full ring.

part of redaction

fn Buffer.oldest_holdup(self) -> Holdup {
  index = @cursors.find_where(cursor => cursor.offset == @released()) else return :output
  checker = @checker_at(index)
  document = if @has_documents() {
    some(@documents.get(@documents.number_at(@released())))
  } else {
    none
  }

  :checker(Laggard { checker, name: @cursors[index].name, cursor: @released(), document })
}

// Claims are written in terms of this definition, which is never compiled.

// A checker that's named is the first of the slowest, and the oldest byte is waiting for it. The
// output is only named if no checker is at fault.
spec fn Buffer.is_held_up_by(self, holdup: Holdup) -> Bool {
  match holdup {
    :checker(laggard) => {
      @cursors.get(laggard.checker.index) is some(named)
        and @has_checker(laggard.checker)
        and named.name == laggard.name
        and named.offset == laggard.cursor == @ring.start
        and every earlier in @cursors[..laggard.checker.index] { earlier.offset > @ring.start }
        and if laggard.document is some(it) {
          @documents.owns(it.number, laggard.cursor) and it.name == @documents.names[it.number]
        } else {
          @documents.starts.is_empty()
        }
    }
    :output => every cursor in @cursors { cursor.offset > @ring.start }
  }
}
