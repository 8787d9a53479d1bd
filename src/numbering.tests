test "an item's number is how many different ones came before it was first seen" (items: List<u8>) {
  var seen = new<u8>()
  numbers = seen.number_each(items)
  expect seen.items == Set.of(items).keys()
  expect numbers.map(number => seen.items[number]) == items
}
