// A buffer panics at a checker or a label that another buffer made.

import redaction { Buffer, Checker, Label }
import sim
import tasks

data Setup {
  id: u32 = 0,
  name: Text = "names",
  text: Text = "[NAME]",
  priority: Int = 1,
  count: Int = 1,
}

type Call = cursor | view | view_from | advance | advance_across_documents | mark | empty_mark

// Returns a buffer that has some input, and its last checker and label.
fn set_up(setup: Setup) -> (Buffer, Checker, Label) {
  var buffer = Buffer.new(16, window: 4, id: setup.id)
  checkers = List.filled_by(setup.count, _ => buffer.add_checker(setup.name))
  labels = List.filled_by(setup.count, _ => buffer.add_label(setup.text, setup.priority))
  _ = buffer.write("Ann Lee")
  (buffer, checkers[setup.count - 1], labels[setup.count - 1])
}

// Makes a call on a buffer that has this setup, and returns whether that panicked.
fn does_panic(call: Call, checker: Checker, label: Label, setup: Setup = Setup {}) -> Bool {
  tasks.isolated(() => {
    var buffer = set_up(setup).0
    match call {
      :cursor => { _ = buffer.cursor(checker) }
      :view => { _ = buffer.view(checker) }
      :view_from => { _ = buffer.view_from(checker, 1) }
      :advance => buffer.advance(checker, 7)
      :advance_across_documents => buffer.advance_across_documents(checker, 7)
      :mark => buffer.mark(checker, 0, 3, label)
      :empty_mark => buffer.mark(checker, 0, 0, label) catch :empty_range {}
    }
  }) catch tasks.StopReport(_) {
    return true
  }

  false
}

test "a buffer takes its own checker and label" {
  (_, checker, label) = set_up(Setup {})
  expect not does_panic(each(Call.all), checker, label)
}

test "another buffer's checker can't read, mark or clear anything" {
  sim.allow_panics(1)
  (_, _, label) = set_up(Setup {})
  (_, checker, _) = set_up(each(Setup { id: 1 }, Setup { name: "streets" }, Setup { count: 2 }))
  expect does_panic(each(Call.all), checker, label)
}

test "another buffer's label can't be used in a mark" {
  sim.allow_panics(1)
  (_, checker, _) = set_up(Setup {})
  other = each(
    Setup { id: 1 },
    Setup { id: 1, priority: 0 },
    Setup { text: "[X]" },
    Setup { priority: 2 },
    Setup { count: 2 },
  )
  expect does_panic(each(Call.mark, :empty_mark), checker, set_up(other).2)
}

test "any two ids tell apart buffers that are set up alike" (id: u32, other_id: u32, call: Call) {
  sim.allow_panics(2)
  setup = Setup { id }
  (_, checker, label) = set_up(setup)
  (_, other_checker, other_label) = set_up(Setup { id: other_id })
  expect does_panic(call, other_checker, label, setup) == (id != other_id)
  expect does_panic(:mark, checker, other_label, setup) == (id != other_id)
}

// This records what has come out, even if the task that released it then panics.
port Output {
  emit()
}

test "one buffer's checker can't release another's text" {
  sim.allow_panics(1)
  (_, first_names, _) = set_up(Setup { id: 1 })
  expect tasks.isolated(() => {
    var second = set_up(Setup { id: 2 }).0
    second.advance(first_names, 7)
    second.release(_ => Output.emit())
  }) fails tasks.StopReport { .. }

  expect Output.emit never called
}

test "the lowest id and the highest are told apart" {
  sim.allow_panics(1)
  (_, _, first_name) = set_up(Setup { id: 0 })
  expect tasks.isolated(() => {
    var (second, names, _) = set_up(Setup { id: 4_294_967_295 })
    second.mark(names, 0, 3, first_name)
  }) fails tasks.StopReport { .. }
}
