import ./fixtures { berries, every_half_hour, two_hours }
import ./logger { Dump, MeanVerdict }
import ./units { Celsius }

fn Summary.add_trip(edit self, name: Str, temperatures: [Celsius], is_accepted: Bool) {
  dump = Dump {
    probes: [every_half_hour(temperatures)],
    mean_verdict: MeanVerdict { mean: 4, is_accepted },
  }

  @add(load_named(name), :assessed(verdict.assess(dump, two_hours, berries())))
}

fn load_named(name: Str) -> Load {
  Load { name, product: Frozen.of(berries()), trip: two_hours, logger: "a" }
}

test "loads are counted by both verdicts, and hidden spells are named" {
  var summary = Summary.new()
  summary.add_trip("cold", [0, 0, 0, 0, 0], true)
  summary.add_trip("mild", [5, 5, 5, 5, 5], false)
  expect summary.all_passed()

  summary.add_trip("spell\n", [0, 0, 20, 0, 0], true)
  summary.add_trip("frozen", [0, 0, -5, 0, 0], true)
  summary.add_trip("died", [0, 0], true)
  summary.add_trip("hot", [20, 20, 20, 20, 20], false)
  summary.add(load_named("lost"), :unreadable("it's lost"))
  expect not summary.all_passed()
  expect summary.text() == """
    Verdicts compared:
      Old verdict  PASS  REVIEW  REJECT
      accept          1       1       2
      reject          1       0       1
      unreadable      0       1       0

    Loads that hid a warm spell behind a good average: 1
      spell\u{fffd}: the mean was 4.0 C, but probe 1 was warm for 0h30m and reached 20.0 C

    """
}

test "a warm reading that's charged for no minutes is still a hidden spell" {
  var summary = Summary.new()
  summary.add_trip("late", [0, 0, 0, 0, 20.1], true)
  expect summary.hidden_spells
    == ["late: the mean was 4.0 C, but probe 1 was warm for 0h00m and reached 20.1 C"]
}
