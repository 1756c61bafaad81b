// A call's time goes by its answer, however many other keys the items in that answer have.
import cleancuts { Cut, Keys, Ties }
import tasks

// A test counts CPU time in steps, so this limit is the same on every machine. It's enough for a
// few items, but not for looking at `width` keys.
fn quickly(call: concurrent fn()) {
  tasks.isolated(call, limits: tasks.Limits { cpu: :total(200us) })
}

const width = 3000

// Its first line defines thousands of names, and the other two use just one of them.
fn log_with_header() -> Ties<Int> {
  header = Keys<Int> { introduces: List.filled_by(width, name => name) }
  Ties.of([header, Keys { uses: [7] }, Keys { uses: [7] }], keys => keys)
}

test "a line's needs are found quickly, though its header defines thousands of other names" {
  found = log_with_header()
  quickly(() => { expect found.with_needs([2]) == [0, 2] })
}

test "a cut is described quickly, though its header defines thousands of other names" {
  found = log_with_header()
  cut = Cut<Int> { gap: 2, carried: [7], prepend_to_second: [0], append_to_first: [] }
  quickly(() => { expect found.cut_at(2) == cut })
}
