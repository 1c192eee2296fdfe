test "it grows only as far as it's asked to" {
  var workspace = Workspace.new(87)
  expect workspace.capacity() == 10
  expect workspace.lend(3, (edit words) => words.size) == 3 and workspace.words.size == 3
  expect workspace.lend(10, (edit words) => words.size) == 10
    and workspace.lend(2, (edit words) => words.size) == 2
  expect workspace.words.size == 10
}

test "the cores share what it hasn't taken" {
  var workspace = Workspace.new(1000, 4)
  workspace.lend(25, (edit _) => {})
  shares = workspace.shares()
  expect shares.size == 4 and not workspace.is_share()
  for share in shares {
    expect share.capacity() == 25 and share.whole_capacity() == 125 and share.is_share()
  }
}
