// Whether no two of the items have the same id.
pub fn are_distinct<T>(items: [T], id: fn(T) -> Int) -> Bool {
  every later in 0..items.size {
    every earlier in 0..later { id(items[earlier]) != id(items[later]) }
  }
}

expect are_distinct([3, 1, 2], id => id) and not are_distinct([3, 1, 3], id => id)
