// Examines a polynomial one flip count at a time, from the fewest up.
import ./many_flips { tested_searches_missed_nothing }
import ./polynomial { Polynomial }
import ./profile { Finding, Length, Profile }
import ./protection { catches }
import ./short_messages { are_all_drops }
import ./two_flips
import ./workspace { Workspace }

pub fn survey(polynomial: Polynomial, longest: Length, edit workspace: Workspace) -> Profile {
  claim if succeeds { result.itself.polynomial == polynomial }
  claim if succeeds and tested_searches_missed_nothing() { result.is_true() }

  tried = min(short_messages.worthwhile_length(polynomial), longest)
  var drops = short_messages.drops(polynomial, tried)

  // Where fewer flips aren't certain to be caught, catching more is no protection. So each count is
  // only examined as far as all those before it were cleared.
  var findings = List<Finding>(), relevant: Int = longest
  findings.reserve(polynomial.term_count() - 1)
  spec var end: Int = tried  // The drops that are left describe the lengths up to this.
  for flips in 1..polynomial.term_count() {
    invariant findings.size == flips - 1 and min(relevant, tried) <= end
    invariant every drop in drops { drop.polynomial == polynomial }
    invariant if tested_searches_missed_nothing() {
      are_all_drops(polynomial, end, drops)
        and (drops.is_empty() or drops[drops.size - 1].flips() >= flips)
        and every i, earlier in findings { catches(polynomial, i + 1, earlier.cleared) }
    }

    proof protection.shorter_is_clear(
      polynomial,
      flips,
      min(relevant, tried) + polynomial.width - 1,
      end + polynomial.width - 1,
    )
    finding = if drops[drops.size - 1].flips() == flips {
      if drops.size == 1 { panic("the first drop isn't the polynomial itself") }
      spec end = drops[drops.size - 1].length - 1
      Finding.of(drops.remove(drops.size - 1))
    } else if is_always_caught(polynomial, flips) {
      proof skipped_counts_are_caught(polynomial, flips, longest)
      Finding { cleared: longest }
    } else if relevant <= tried {
      Finding { cleared: relevant }
    } else if flips == 2 {
      further(two_flips.search(polynomial, relevant, edit workspace), tried)
    } else {
      many_flips.search(polynomial, flips, tried, relevant, edit workspace)
    }

    relevant = min(relevant, finding.cleared)
    findings.push(finding)
  }

  Profile { findings, itself: drops.remove(0) }
}

// Under a tiny cap, a search may not get as far as the short messages that were tried.
fn further(take finding: Finding, tried: Int) -> Finding {
  if finding.cleared >= tried { finding } else { Finding { cleared: tried } }
}

// Some counts need no search. A polynomial with an even number of terms includes a parity check.
fn is_always_caught(polynomial: Polynomial, flips: Int) -> Bool {
  flips == 1 or (flips % 2 == 1 and polynomial.term_count() % 2 == 0)
}

proof fn skipped_counts_are_caught(polynomial: Polynomial, flips: Int, length: Int) {
  require is_always_caught(polynomial, flips)
  claim catches(polynomial, flips, length)

  if flips == 1 {
    protection.one_flip_is_caught(polynomial, length + polynomial.width - 1)
  } else {
    protection.odd_counts_are_caught(polynomial, flips, length + polynomial.width - 1)
  }
}
