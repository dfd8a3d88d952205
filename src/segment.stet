// A segment is a sealed batch, in a file that never changes.

// What a reader has to know about a segment's file.
pub data Summary {
  number: Size,
  size: Size,
  shows: Size,
  withdrawals: Size,
  shows_end: Size,
  names_root: Size,
  ids_root: Size,
}
