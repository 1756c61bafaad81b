// Makes lists for the tests and for the scripts in test/, which can't import a .tests file.

// The numbers in `start..end`.
pub fn numbers(start: Size, end: Size) -> List<Size> { List.filled_by(end - start, n => start + n) }
