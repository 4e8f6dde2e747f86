// A writer, two checkers and an output share one small buffer, each in its own task.

import redaction { Buffer, Checker, Label }
import sim
import tasks

shared port Pipeline = Shared { feed, check, drain }

type Shared { buffer: Buffer, input: List<u8>, output: List<u8> = [] }

// Each of these methods does a little work, and returns whether its task is finished.
fn Shared.feed(edit self) -> Bool {
  written = @buffer.write(@input[@buffer.written()..]) catch e { panic("{e}") }
  if written is :all { @buffer.end_input() }
  written is :all
}

fn Shared.check(edit self, checker: Checker, word: Str, label: Label) -> Bool {
  view = @buffer.view(checker)
  (start, size, is_last) = (view.start, view.bytes.size, view.is_last)
  if size < word.size and not is_last { return false }
  is_match = view.bytes.starts_with(word)
  {
    if is_match { @buffer.mark(checker, start, start + word.size, label) }
    @buffer.advance(checker, start + min(size, 1))
  } catch e {
    panic("{e}")
  }

  size == 0
}

fn Shared.drain(edit self) -> Text? {
  @buffer.release(piece => @output.extend(piece.bytes))
  if @buffer.is_done() { @output.utf8_lossy() } else { none }
}

fn repeat_until(is_finished: fn() -> Bool) {
  while not is_finished() { _ = tasks.sleep(1ms * (1 + Sim.below(9))) }
}

test "the output is the same at any pace" {
  simulate(only: [], () => {
    var buffer = Buffer.new(9, window: 7, id: 1)
    (names, streets) = (buffer.add_checker("names"), buffer.add_checker("streets"))
    (name, street) = (buffer.add_label("[NAME]", 1), buffer.add_label("[STREET]", 2))
    with Pipeline = Shared {
      buffer,
      input: copy "Ann Lee lives at Ann Lee Row, off Lee Row.".bytes,
    } {
      _ = tasks.all(
        () => repeat_until(() => Pipeline.feed()),
        () => repeat_until(() => Pipeline.check(names, "Ann Lee", name)),
        () => repeat_until(() => Pipeline.check(streets, "Lee Row", street)),
        () => repeat_until(() => Pipeline.drain() is not none),
      )

      expect Pipeline.drain() == "[NAME] lives at [STREET], off [STREET]."
    }
  })
}
