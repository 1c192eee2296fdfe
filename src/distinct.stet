// A list without its repeats, so that work on an item is only done once.

// The items are in the order that they first came. The list's item i is items[number_of[i]].
pub type Distinct<T> { pub readonly items: List<T>, pub readonly number_of: List<Size> }

pub fn Distinct.of<T: Key + Copy>(all: [T]) -> Distinct<T> {
  var numbers = Map<T, Size>(), number_of = List<Size>()
  for item in all { number_of.push(numbers.get_or_insert(item, numbers.size)) }
  Distinct { items: numbers.keys(), number_of }
}
