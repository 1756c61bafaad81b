// Helpers that several test files use.
import cleancuts { File, Span }
import tasks
import ./lists { ones }
import ./notation { ties }

// The largest size or limit.
pub const largest = 1 << 56

pub fn file(start: Size, end: Size, items: [Size], repeats: [Size], size: Size) -> File {
  File { stretch: Span { start, end }, items, repeats, size }
}

// Plans a list whose items all have size 1.
pub fn plan(list: Str, limit: Size, marks: [Size] = [], header: [Size] = []) -> List<File> {
  found = ties(list)
  found.plan_split(limit, ones(found.size), marks, header)
}

// Fails if the call takes more CPU time than this. A test counts that time in steps, so the limit
// is the same on every machine.
pub fn within_cpu_time<T: Copy + Owned, E: Copy>(
  limit: Duration,
  call: concurrent fn() -> T fails E,
) -> T {
  tasks.isolated(call, limits: tasks.Limits { cpu: :total(limit) })
}
