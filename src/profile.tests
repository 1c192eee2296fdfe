import ./samples { ccitt }

// Two flips go unnoticed from 32,752 bits on. Three flips were only examined as far as given.
fn ccitt_profile(three_cleared: Int) -> Profile {
  Profile {
    findings: [
      Finding { cleared: max_length },
      Finding.of(Example.from_powers(ccitt, [0, 32_767])),
      Finding { cleared: three_cleared },
    ],
    itself: Example.from_powers(ccitt, [0, 5, 12, 16]),
  }
}

// Returns each stretch's ends, the flips that are caught, and the flips in its example.
fn outline(profile: Profile, longest: Length) -> List<(Int, Int, Int, Int)> {
  profile.stretches(longest).map(it => (it.first, it.last, it.caught, it.example.flips()))
}

test "protection drops where an example first fits" {
  profile = ccitt_profile(40_000)
  expect profile.caught(32_751) == 3 and profile.caught(32_752) == 1
  expect outline(profile, 32_751) == [(1, 32_751, 3, 4)]
  expect outline(profile, max_length) == [(1, 32_751, 3, 4), (32_752, max_length, 1, 2)]
}

test "what wasn't examined isn't promised" {
  profile = ccitt_profile(100)
  expect profile.caught(100) == 3 and profile.caught(101) == 2 and profile.caught_at_best(101) == 3
  expect outline(profile, 40_000) == [(1, 100, 3, 4), (101, 32_751, 2, 4), (32_752, 40_000, 1, 2)]
}

test "a count that was never examined is unknown from the first bit" {
  expect outline(ccitt_profile(0), 1) == [(1, 1, 2, 4)]
}
