// Counts how often each item is repeated.

// Returns each different item once, with its number of copies.
pub fn tally<T: Key + Copy>(items: [T]) -> List<(T, Int)> {
  claim result.all_distinct(((item, _)) => item)
  claim result.sum(((_, copies)) => copies) == items.size
  claim every (item, copies) in result {
    items.has(item) and copies > 0 and copies == items.count_of(item)
  }

  claim every item in items {
    any (listed, _) in result { listed == item }
  }

  var counts = Map<T, Int>()
  for done, item in items {
    invariant every each: T { (counts.get(each) else 0) == items[..done].count_of(each) }
    invariant every each, copies in counts { items.has(each) and copies > 0 }
    invariant every each in items[..done] { counts.has(each) }
    invariant counts.values().sum() == done

    counts.increment(item)
  }

  counts.map((item, copies) => (item, copies))
}
