type Small = Size where it < 6
type Step = add(Small, Small) | remove(Small, Small) | search(Small, Small, Small)

test "a search agrees with a plain list of pages" (steps: List<Step>) {
  var pages = PageSet(), plain = List<(Size, Size)>()
  for step in steps {
    match step {
      :add(node, page) => {
        pages.add(node, page)
        plain.push((node, page))
      }
      :remove(node, page) => {
        pages.remove(node, page)
        plain.retain(other => other != (node, page))
      }
      :search(node, first, last) => expect pages.has_any(node, first, last)
        == plain.any(((other, page)) => other == node and first <= page <= last)
    }
  }
}
