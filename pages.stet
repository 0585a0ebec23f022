// A set of nodes' pages, which can say whether it has any in a range, however long that is.

import sorted { SortedMap }

// A page is sorted in only when a search needs it, so a program that never searches doesn't pay.
pub type PageSet {
  in_order: SortedMap<(Int, Int), ()> = SortedMap(),
  unsorted: List<(Int, Int)> = [],
}

pub fn PageSet.new() -> PageSet { PageSet {} }

pub fn PageSet.add(edit self, node: Size, page: Size) { @unsorted.push((node, page)) }

pub fn PageSet.remove(edit self, node: Size, page: Size) {
  @sort_in()
  _ = @in_order.remove((node, page))
}

// Whether it has one of the node's pages from `first` to `last`.
pub fn PageSet.has_any(edit self, node: Size, first: Size, last: Size) -> Bool {
  @sort_in()
  var later = @in_order.iter().at_least((node, first))
  next = later.next() else return false
  next.key.0 == node and next.key.1 <= last
}

fn PageSet.sort_in(edit self) {
  for key in @unsorted { _ = @in_order.put(key, ()) }
  @unsorted.clear()
}
