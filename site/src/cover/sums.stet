// Small facts about sums, which several of these proofs use.

pub proof fn sums_add<T: Exact>(items: [T], whole: fn(T) -> Int, f: fn(T) -> Int, g: fn(T) -> Int) {
  require every item in items { whole(item) == f(item) + g(item) }
  claim items.sum(whole) == items.sum(f) + items.sum(g)
}

pub proof fn sums_balance<T: Exact>(
  items: [T],
  a: fn(T) -> Int,
  b: fn(T) -> Int,
  c: fn(T) -> Int,
  d: fn(T) -> Int,
) {
  require every item in items { a(item) + b(item) == c(item) - d(item) }
  claim items.sum(a) + items.sum(b) == items.sum(c) - items.sum(d)
}

pub proof fn sums_are_near<T: Exact>(
  items: [T],
  f: fn(T) -> Int,
  g: fn(T) -> Int,
  slack: fn(T) -> Int,
) {
  require every item in items { -slack(item) <= f(item) - g(item) <= slack(item) }
  claim -items.sum(slack) <= items.sum(f) - items.sum(g) <= items.sum(slack)
}

pub proof fn sum_is_a_bound<T: Exact>(items: [T], f: fn(T) -> Int) {
  require every item in items { f(item) >= 0 }
  claim items.sum(f) >= 0 and every item in items { f(item) <= items.sum(f) }
}
