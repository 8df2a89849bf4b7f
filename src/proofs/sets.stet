// Facts about the sizes of sets.

// A list with no repeated key has as many items as the set of its keys.
pub proof fn distinct_keys_give_size<T: Exact, K: Key>(
  items: [T],
  key: fn(T) -> K,
  keys: SpecSet<K>,
) {
  require items.all_distinct(key), every item in items { keys.has(key(item)) }
  require every each in keys.keys() {
    any item in items { key(item) == each }
  }

  claim keys.size() == items.size

  pigeonhole(items, key, keys.keys())
  pigeonhole(keys.keys(), each => each, items.map(key))
}

pub proof fn fewer_keys_give_smaller_size<K: Key>(fewer: SpecSet<K>, more: SpecSet<K>) {
  require every key: K {
    if fewer.has(key) { more.has(key) }
  }

  claim fewer.size() <= more.size()
}

pub proof fn same_keys_give_same_size<K: Key>(one: SpecSet<K>, other: SpecSet<K>) {
  require every key: K { one.has(key) == other.has(key) }
  claim one.size() == other.size()
}
