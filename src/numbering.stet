// Numbers items from 0 up, in the order in which they're first seen.

pub type Numbering<T: Key + Copy> { pub readonly items: List<T>, numbers: Map<T, Size> }
  claim every item, number in @numbers { number < @items.size and @items[number] == item }
  claim every number, item in @items { @numbers.get(item) == number }

pub fn new<T: Key + Copy>() -> Numbering<T> {
  claim result.items.is_empty()

  Numbering { items: [], numbers: Map() }
}

pub fn Numbering.number(edit self, take item: T) -> Size {
  claim result < @items.size and @items[result] == item
  claim @items == old @items
    or (result == old @items.size and @items.size == result + 1 and @items[..result] == old @items)

  if @numbers.get(item) is some(number) { return number }

  number = @items.size
  @numbers[item] = number
  @items.push(item)
  number
}

pub fn Numbering.number_each(edit self, take items: List<T>) -> List<Size> {
  var numbers = List<Size>()
  numbers.reserve(items.size)
  for item in take items { numbers.push(@number(item)) }
  numbers
}
