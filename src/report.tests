import ./example { Example }
import ./profile { Finding }
import ./samples { ccitt }

test "flip counts that weren't examined are marked unknown" {
  cut_short = Profile {
    findings: [Finding { cleared: 900 }, Finding { cleared: 500 }, Finding { cleared: 499 }],
    itself: Example.from_powers(ccitt, [0, 5, 12, 16]),
  }

  expect protection_table(cut_short, 900) == """
    16:0x1021  x^16+x^12+x^5+1
    message bits  always caught  unknown  unnoticed  example
    1-499         3              -        4          0 4 11 16
    500           2              3        4          0 4 11 16
    501-900       1              2-3      4          0 4 11 16

    """
}
