// A set of nodes' pages, which can say whether it has any in a range, however long that is.

import sorted { SortedMap }

// A page is sorted in only when a search needs it, so a program that never searches doesn't pay.
pub type PageSet {
  in_order: SortedMap<(Int, Int), ()> = SortedMap(),
  unsorted: List<(Int, Int)> = [],
}
  claim @in_order.is_valid()

pub fn PageSet.new() -> PageSet {
  claim every key: (Int, Int) { not result.has(key) }

  PageSet {}
}

pub fn PageSet.add(edit self, node: Size, page: Size) {
  claim every key: (Int, Int) { @has(key) == (key == (node, page) or (old self).has(key)) }

  @unsorted.push((node, page))
}

pub fn PageSet.remove(edit self, node: Size, page: Size) {
  claim every key: (Int, Int) { @has(key) == (key != (node, page) and (old self).has(key)) }

  @sort_in()
  _ = @in_order.remove((node, page))
}

// Whether it has one of the node's pages from `first` to `last`.
pub fn PageSet.has_any(edit self, node: Size, first: Size, last: Size) -> Bool {
  claim every key: (Int, Int) { @has(key) == (old self).has(key) }
  claim result or every page in first..=last { not @has((node, page)) }

  @sort_in()
  var later = @in_order.iter().at_least((node, first))
  next = later.next() else return false
  next.key.0 == node and next.key.1 <= last
}

fn PageSet.sort_in(edit self) {
  claim @unsorted.is_empty() and every key: (Int, Int) { @has(key) == (old self).has(key) }

  for at, page in @unsorted {
    invariant @in_order.is_valid() and every key: (Int, Int) {
      @in_order.has(key) == ((old @in_order).has(key) or @unsorted[..at].has(key))
    }

    _ = @in_order.put(page, ())
  }

  @unsorted.clear()
}

pub spec fn PageSet.has(self, key: (Int, Int)) -> Bool {
  opaque

  @in_order.has(key) or @unsorted.has(key)
}
