// Facts about any list, for proofs.

// Mapping and filtering can swap places, if the change doesn't affect what's kept.
pub proof fn filter_of_map<T: Exact>(items: [T], change: fn(T) -> T, keeps: fn(T) -> Bool) {
  require every item in items { keeps(change(item)) == keeps(item) }
  claim identical(items.map(change).filter(keeps), items.filter(keeps).map(change))

  if items.size > 0 {
    spec rest = items[..items.size - 1]
    filter_of_map(rest, change, keeps)
    prove identical(items, rest + [items[items.size - 1]])
  }
}
