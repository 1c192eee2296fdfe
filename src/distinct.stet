// A list without its repeats, so that work on an item is only done once.

// The items are in the order that they first came. The list's item i is items[number_of[i]].
pub type Distinct<T> { pub readonly items: List<T>, pub readonly number_of: List<Size> }

pub fn Distinct.of<T: Key + Copy>(all: [T]) -> Distinct<T> {
  claim result.number_of.size == all.size
  claim every i, number in result.number_of { result.items.get(number) == all[i] }
  claim result.items.all_distinct(item => item)

  var numbers = Map<T, Size>(), number_of = List<Size>()
  for item in all {
    invariant every i, entry in numbers.entry_list() { entry.value == i }
    invariant every i, number in number_of {
      number < numbers.size and numbers.entry_list()[number].key == all[i]
    }

    number_of.push(numbers.get_or_insert(item, numbers.size))
  }

  Distinct { items: numbers.keys(), number_of }
}
