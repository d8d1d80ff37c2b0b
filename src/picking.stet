// Lemmas about picking values out of a table: `keys.filter_map(pick)`, where `keys` has each of its
// keys once. Two such lists that agree key by key have the same values, whatever their order.

// A claim about `every items: [T]` only covers lists that fit in memory, and a proof doesn't know
// that a table's rows would. One about every AnyList covers any number of them.
pub spec data AnyList<T: Exact> { items: List<T> }

pub spec fn has_no_repeats<K: Key>(keys: [K]) -> Bool { keys.all_distinct(key => key) }

pub proof fn same_picks<K: Key, V: Exact>(
  a: [K],
  pick_a: fn(K) -> V?,
  b: [K],
  pick_b: fn(K) -> V?,
) {
  require has_no_repeats(a), has_no_repeats(b)
  require every key in a {
    pick_a(key) is none or (b.has(key) and identical(pick_b(key), pick_a(key)))
  }

  require every key in b {
    pick_b(key) is none or (a.has(key) and identical(pick_a(key), pick_b(key)))
  }

  claim is_permutation(a.filter_map(pick_a), b.filter_map(pick_b))

  prove every value in a.filter_map(pick_a) + b.filter_map(pick_b) {
    a.filter_map(pick_a).count_of(value) == b.filter_map(pick_b).count_of(value)
  } by {
    no_more_copies(a, pick_a, b, pick_b, value)
    no_more_copies(b, pick_b, a, pick_a, value)
  }
}

// The same, where `b` also picks a value for the key `added`.
pub proof fn one_more_pick<K: Key, V: Exact>(
  a: [K],
  pick_a: fn(K) -> V?,
  b: [K],
  pick_b: fn(K) -> V?,
  added: K,
  value: V,
) {
  require has_no_repeats(a), has_no_repeats(b)
  require pick_a(added) is none, b.has(added), identical(pick_b(added), some(value))
  require every key in a {
    pick_a(key) is none or (b.has(key) and identical(pick_b(key), pick_a(key)))
  }

  require every key in b {
    key == added or pick_b(key) is none or (a.has(key) and identical(pick_a(key), pick_b(key)))
  }

  claim is_permutation(a.filter_map(pick_a) + [value], b.filter_map(pick_b))

  at = b.find(added) else return
  distinct_without(b, at, key => key)
  prove every key in a { pick_a(key) is none or b.without(at).has(key) }
  same_picks(a, pick_a, b.without(at), pick_b)
  prove every other in a.filter_map(pick_a) + [value] + b.filter_map(pick_b) {
    (a.filter_map(pick_a) + [value]).count_of(other) == b.filter_map(pick_b).count_of(other)
  } by {
    permutation_count_of(a.filter_map(pick_a), b.without(at).filter_map(pick_b), other)
    copies_picked(b, pick_b, other)
    copies_picked(b.without(at), pick_b, other)
    count_of_concat(a.filter_map(pick_a), [value], other)
  }
}

// Picking from rows is the same as picking by their keys.
pub proof fn picks_by_key<T: Exact, K: Key, V: Exact>(
  rows: [T],
  key: fn(T) -> K,
  by_key: fn(K) -> V?,
  by_row: fn(T) -> V?,
) {
  require every row in rows { identical(by_key(key(row)), by_row(row)) }
  claim identical(rows.map(key).filter_map(by_key), rows.filter_map(by_row))
}

// Values that each carry the key they were picked for are as distinct as those keys.
pub proof fn picks_are_distinct<K: Key, V: Exact>(
  keys: [K],
  pick: fn(K) -> V?,
  key_of: fn(V) -> K,
) {
  require has_no_repeats(keys)
  require every key in keys { pick(key) is not some(value) or key_of(value) == key }
  claim keys.filter_map(pick).all_distinct(key_of)
  decreases keys.size

  last = keys.last() else return
  rest = keys[..keys.size - 1]
  picks_are_distinct(rest, pick, key_of)
  if pick(last) is some(value) { distinct_push(rest.filter_map(pick), value, key_of) }
}

proof fn copies_picked<K: Key, V: Exact>(keys: [K], pick: fn(K) -> V?, value: V) {
  claim keys.filter_map(pick).count_of(value)
    == keys.count(key => identical(pick(key), some(value)))
}

proof fn no_more_copies<K: Key, V: Exact>(
  a: [K],
  pick_a: fn(K) -> V?,
  b: [K],
  pick_b: fn(K) -> V?,
  value: V,
) {
  require has_no_repeats(a)
  require every key in a {
    pick_a(key) is none or (b.has(key) and identical(pick_b(key), pick_a(key)))
  }

  claim a.filter_map(pick_a).count_of(value) <= b.filter_map(pick_b).count_of(value)
  decreases a.size

  last = a.last() else return
  rest = a[..a.size - 1]
  copies_picked(a, pick_a, value)
  copies_picked(rest, pick_a, value)
  if b.find(last) is some(at) {
    prove every key in rest { key != last }
    prove every key in rest { pick_a(key) is none or b.without(at).has(key) }
    no_more_copies(rest, pick_a, b.without(at), pick_b, value)
    copies_picked(b, pick_b, value)
    copies_picked(b.without(at), pick_b, value)
  } else {
    no_more_copies(rest, pick_a, b, pick_b, value)
  }
}

pub spec fn measured<V: Exact>(picked: V?, amount: fn(V) -> Int) -> Int? {
  if picked is some(value) { amount(value) } else { none }
}

// Two lists of picks have the same sum if `amount` agrees on them, key by key.
pub proof fn same_sum<K: Key, V: Exact>(
  a: [K],
  pick_a: fn(K) -> V?,
  b: [K],
  pick_b: fn(K) -> V?,
  amount: fn(V) -> Int,
) {
  require has_no_repeats(a), has_no_repeats(b)
  require every key in a {
    pick_a(key) is none
      or (b.has(key) and measured(pick_b(key), amount) == measured(pick_a(key), amount))
  }

  require every key in b {
    pick_b(key) is none
      or (a.has(key) and measured(pick_a(key), amount) == measured(pick_b(key), amount))
  }

  claim a.filter_map(pick_a).sum(amount) == b.filter_map(pick_b).sum(amount)

  same_picks(a, key => measured(pick_a(key), amount), b, key => measured(pick_b(key), amount))
  sum_of_picks(a, pick_a, amount)
}

proof fn sum_of_picks<K: Key, V: Exact>(keys: [K], pick: fn(K) -> V?, amount: fn(V) -> Int) {
  claim keys.filter_map(pick).sum(amount)
    == keys.filter_map(key => measured(pick(key), amount)).sum(n => n)
}
