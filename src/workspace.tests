test "it grows only as far as it's asked to" {
  var workspace = Workspace.new(87)
  expect workspace.capacity() == 10
  expect workspace.lend(3, (edit words) => words.size) == 3 and workspace.words.size == 3
  expect workspace.lend(10, (edit words) => words.size) == 10
    and workspace.lend(2, (edit words) => words.size) == 2
  expect workspace.words.size == 10
}

test "the cores' quotas divide what it hasn't taken" {
  var workspace = Workspace.new(1000, 4)
  workspace.lend(25, (edit _) => {})
  quotas = workspace.quotas()
  expect quotas.size == 4 and not workspace.is_quota()
  for quota in quotas {
    expect quota.capacity() == 25 and quota.whole_capacity() == 125 and quota.is_quota()
  }
}
