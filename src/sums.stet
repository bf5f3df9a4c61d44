// General facts about sums, for proofs. None of this runs.

pub spec fn has_no_repeats<T: Exact + Equal>(items: [T]) -> Bool {
  every j in 0..items.size {
    every i in 0..j { items[i] != items[j] }
  }
}

// Two lists of the same items have the same sum.
pub proof fn in_any_order<T: Exact + Equal>(x: [T], y: [T], f: fn(T) -> Int) {
  require has_no_repeats(x), has_no_repeats(y)
  require every item in x { y.has(item) }
  require every item in y { x.has(item) }

  claim x.sum(f) == y.sum(f)

  // Take a table with a row for each of x and a column for each of y. Each has just one match.
  sum_by_rows_or_columns(x, y, (a, b) => if a == b { f(b) } else { 0 }, f, f)
}

// A sum over a Map's values can be taken over a list of its keys instead.
pub proof fn values_by_keys<K: Key + Copy, V: Copy>(
  map: Map<K, V>,
  keys: [K],
  of_value: fn(V) -> Int,
  of_key: fn(K) -> Int,
) {
  require has_no_repeats(keys)
  require every key: K { map.has(key) == keys.has(key) }
  require every key, value in map { of_value(value) == of_key(key) }

  claim map.values().sum(of_value) == keys.sum(of_key)

  in_any_order(map.keys(), keys, of_key)
}

// Adding up the sums of some groups counts each of their items once.
pub proof fn group_by_group<G: Exact + Equal, T: Exact>(
  groups: [G],
  items: [T],
  group_of: fn(T) -> G,
  of_item: fn(T) -> Int,
  of_group: fn(G) -> Int,
) {
  require has_no_repeats(groups)
  require every group in groups {
    of_group(group) == items.filter(item => group_of(item) == group).sum(of_item)
  }

  claim groups.sum(of_group) == items.filter(item => groups.has(group_of(item))).sum(of_item)

  if groups.last() is some(last) {
    others = groups[..groups.size - 1]
    group_by_group(others, items, group_of, of_item, of_group)
    one_more_group(others, last, items, group_of, of_item)
  }
}

proof fn one_more_group<G: Exact + Equal, T: Exact>(
  others: [G],
  last: G,
  items: [T],
  group_of: fn(T) -> G,
  of_item: fn(T) -> Int,
) {
  require not others.has(last)

  claim items.filter(item => (others + [last]).has(group_of(item))).sum(of_item)
    == items.filter(item => others.has(group_of(item))).sum(of_item)
      + items.filter(item => group_of(item) == last).sum(of_item)
}
