// Words the results for the terminal.
import ./census { Census }

// Lists each shape, with its count as a comment.
pub fn write_shapes<E>(census: Census, add: fn([u8]) fails E) {
  for at in census.by_size() {
    add(census.groups.key_at(at))
    add("  # {census.groups.value_at(at).lines}\n")
  }
}
