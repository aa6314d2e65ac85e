import ./fixtures { assessed, every_half_hour, load_named }
import ./units { Celsius }

fn Summary.add_trip(edit self, name: Str, temperatures: [Celsius], is_accepted: Bool) {
  assessment = assessed([every_half_hour(temperatures)], mean: 4, is_accepted: is_accepted)
  @add(load_named(name), :assessed(assessment))
}

test "loads are counted by both verdicts, and hidden spells are named" {
  var summary = Summary.new()
  summary.add_trip("cold", [0, 0, 0, 0, 0], true)
  summary.add_trip("mild", [5, 5, 5, 5, 5], false)
  expect summary.all_passed()

  summary.add_trip("spell\n", [0, 0, 20, 0, 0], true)
  summary.add_trip("frozen", [0, 0, -5, 0, 0], true)
  summary.add_trip("died", [0, 0], true)
  summary.add_trip("hot", [20, 20, 20, 20, 20], false)
  summary.add(load_named("lost"), :unreadable("it's lost"))
  expect not summary.all_passed()
  expect summary.text() == """
    Verdicts compared:
      Old verdict  PASS  REVIEW  REJECT
      accept          1       1       2
      reject          1       0       1
      unreadable      0       1       0

    Loads that hid a warm spell behind a good average: 1
      spell\u{fffd} (REJECT): the mean was 4.0 C, but probe 1 was warm for 0h30m and reached 20.0 C, which cost 3h36m extra

    """
}

test "a warm reading that's charged for no minutes isn't a hidden spell" {
  var summary = Summary.new()
  summary.add_trip("late", [0, 0, 0, 0, 20.1], true)
  expect summary.hidden_spells.is_empty()
}

test "the list runs from the most extra to the least, and ties keep their order" {
  // The extras at 6.7 and 6.8 degrees are 16.2 and 16.8 minutes, which are printed alike.
  temperatures: List<Celsius> = [6.7, 10, 6.8]
  var summary = Summary.new()
  for number in 0..90 {
    summary.add_trip("{number}", [0, temperatures[number % 3], 0], true)
  }

  listed = summary.text().lines().last_items(90).filter_map(line => line.words().first()?.to_int())
  expect listed == [1, 2, 0].flat_map(first => List.filled_by(30, index => first + 3 * index))
}
