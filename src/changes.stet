// What the rules on stored data need of a table, and the store doesn't have.
import server/store { Indexes, Place, SavedKey, Table }

// Whether `test(key, old_row, new_row)` is true of any row that was added, edited or removed.
pub inline fn any_change<K: SavedKey, V: Copy + Owned + Equal, In: Place<V>, By: Indexes<K, V>>(
  before: Table<K, V, In, By>,
  after: Table<K, V, In, By>,
  test: fn(K, V?, V?) -> Bool,
) -> Bool {
  not after.all_changes(before, (key, old_row, new_row) => not test(key, old_row, new_row))
}
