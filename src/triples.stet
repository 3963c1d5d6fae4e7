// A triangle has three corners and a vertex three colors, so the mesh keeps much in arrays of
// three.

// Like a list's `map`, but it makes an array.
pub fn map<T: Plain, R: Plain, E>(items: [T; 3], f: fn(T) -> R fails E) -> [R; 3] {
  [f(items[0]), f(items[1]), f(items[2])]
}

expect map([1, 2, 3], n => n * 10) == [10, 20, 30]
