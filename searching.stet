// The search that the tempos and the meters share.

// Returns the index of the change that holds, which is the last one that has started. In a count-in
// none has, and the first reaches back. Those that have started have to come first in the list.
pub inline fn index_in_force<T>(changes: [T], has_started: pure fn(T) -> Bool) -> Int {
  max(changes.partition_point(has_started) - 1, 0)
}
