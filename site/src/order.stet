// The order of the shelf, which is a list of its keys, newest first.

pub fn to_front(keys: [Text], key: Str) -> List<Text> {
  claim result.first() == key
  claim result[1..] == keys.filter(other => other != key)
  claim every other in keys { result.has(other) }

  var moved = keys.filter(other => other != key)
  moved.insert(0, key)
  moved
}

// The order is saved apart from the designs, and may be damaged or behind. So it only sorts them,
// and any that it leaves out are taken for the newest.
pub fn arranged(keys: [Text], order: [Text]) -> List<Text> {
  claim is_permutation(result, keys)
  claim every i in 1..result.size { place(order, result[i - 1]) <= place(order, result[i]) }

  keys.sorted_by(key => place(order, key))
}

fn place(order: [Text], key: Str) -> Int { order.find(key) else -1 }

expect to_front(["a", "b", "c"], "b") == ["b", "a", "c"]
expect arranged(["a", "b", "c"], ["c", "gone", "a", "c"]) == ["b", "c", "a"]
