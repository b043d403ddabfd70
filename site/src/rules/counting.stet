// A lemma that turns a list of ids into a count of atoms.

// If a list has the position of every item that passes a test, once, and has nothing else, then its
// size is the number that pass.
pub proof fn lists_each_once<T: Exact>(items: [T], ids: [Size], passes: fn(T) -> Bool) {
  require ids.all_distinct(id => id)
  require every id in ids { id < items.size and passes(items[id]) }
  require every id, item in items {
    if passes(item) { ids.has(id) }
  }

  claim ids.size == items.count(passes)

  if items.size > 0 {
    last = items.size - 1
    match ids.find(last) {
      some(at) => lists_each_once(items[..last], ids.without(at), passes)
      none => lists_each_once(items[..last], ids, passes)
    }
  }
}
