// Sorting by name, for the lists that a verdict is read from.
import extra/text_order

// This gives the order of `text_order.sort_by`, which doesn't claim to lose and repeat nothing.
pub fn sorted<T: Copy + Owned>(items: [T], name_of: fn(T) -> Text) -> List<T> {
  claim is_permutation(result, items)

  var keyed = items.map(item => (text_order.sort_key(name_of(item)), copy item))
  spec unsorted = keyed
  keyed.sort_by(pair => pair.0[..])
  proof permutation_map(keyed, unsorted, pair => pair.1)
  keyed.map(pair => pair.1)
}

test "it agrees with text_order, even about names that tie" (items: List<(Text, Int)>) {
  var expected = copy items
  text_order.sort_by(edit expected, item => item.0)
  expect sorted(items, item => item.0) == expected
}
