import ./samples { ethernet, jones }

fn search_within(
  polynomial: Polynomial,
  flips: Int,
  cleared: Length,
  longest: Length,
  memory: Int,
) -> Finding {
  var workspace = Workspace.new(memory)
  search(polynomial, flips, cleared, longest, edit workspace)
}

test "a search stops at the longest message, or at the first example" {
  expect search_within(ethernet, 5, 1, 268, 1 << 20) == Finding { cleared: 268 }
  expect search_within(ethernet, 5, each(1, 268), each(269, 1 << 60), 1 << 20).example?.length
    == 269
}

test "with no memory, nothing more is examined" {
  expect search_within(ethernet, each(3, 4, 15), 5, 1000, 0) == Finding { cleared: 5 }
}

test "more memory reaches further" {
  flips = each(3..=8)
  reaches = [128 << 10, 512 << 10, 2 << 20].map(
    memory => search_within(jones, flips, 1, 1 << 60, memory).cleared
  )
  expect reaches[0] <= reaches[1] < reaches[2]
}

test "a round that doesn't fit is cut into more slices" {
  roomy = try affordable_round(4, 1000, 100_000, 1 << 30)
  tight = try affordable_round(4, 1000, 100_000, roomy.words() - 1)
  expect tight.slice_bits > roomy.slice_bits and tight.stride == roomy.stride
}

test "a round with too many entries to number isn't tried, whatever the cap" {
  expect affordable_round(3, 1 << 31, 1 << 32, Int.max_value()) is none
  expect affordable_round(65, 64, 200, Int.max_value()) is none
}
