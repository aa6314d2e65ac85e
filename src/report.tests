import ./aging { Life, Rate, Row }
import ./fixtures { assessed, berries, every_half_hour, load_named, readings_at }
import ./timeline { Trip }
import ./units { Readings }

fn report_on(take probes: List<Readings>, mean: Celsius?) -> Text {
  assessment = assessed(probes, mean: mean, is_accepted: mean is not none)
  describe(load_named("A"), :assessed(assessment), 3)
}

test "a load's report has both verdicts, the costliest stretch, each probe and its spells" {
  expect report_on([every_half_hour([0, 0, 0, 0, 0]), every_half_hour([0, 0, 20, 0, 0])], 2) == """
    A (berries): REJECT
      Trip: 1970-01-01 00:00 to 1970-01-01 02:00 UTC, 2h00m
      Old verdict: accept, on a mean of 2.0 C
      Shelf life used: 6h00m at probe 2, of 5h00m allowed
      Costliest stretch: 1970-01-01 01:00 to 1970-01-01 01:30 UTC, up to 20.0 C, cost 4h30m in 0h30m
      Probe 2 used more shelf life than is allowed.
      Probe   Used  Measured  Unknown   Warm  Frozen  Coldest  Warmest
          1  2h00m     2h00m    0h00m  0h00m   0h00m    0.0 C    0.0 C
          2  6h00m     2h00m    0h00m  0h30m   0h00m    0.0 C   20.0 C
      Warm spells at probe 2: 1, cost 3h36m extra in 0h30m, which put it over the limit
        1970-01-01 01:00 to 1970-01-01 01:30 UTC, up to 20.0 C, cost 3h36m extra in 0h30m

    """
}

test "every reason is given, and a loss that may be higher says so" {
  lines = report_on([readings_at([(0, -2), (20, 21), (100, 0)])], 2).lines().map(line => Text(line))
  expect lines[3] == "  Shelf life used: at least 0h40m at probe 1, of 5h00m allowed"
  expect lines[5] == "  Probe 1 fell to the freezing point of -1.0 C or below."
  expect lines[6] == "  Probe 1 rose past the aging table's end at 20.0 C."
  expect lines[7] == "  Probe 1 was silent for 1h20m, and the allowed gap is 0h30m."
}

test "a probe's glitches are told of after all else about it, and before the next probe" {
  troubled = readings_at([(0, -2), (20, 21), (60, 85), (100, 0)])
  report = report_on([troubled, every_half_hour([85, 85, 85])], 2)
  expect report.lines()[5..11] == [
    "  Probe 1 fell to the freezing point of -1.0 C or below.",
    "  Probe 1 rose past the aging table's end at 20.0 C.",
    "  Probe 1 was silent for 1h20m, and the allowed gap is 0h30m.",
    "  Probe 1 had 1 glitch, which was left out.",
    "  Probe 2 has no readings from the trip.",
    "  Probe 2 had 3 glitches, which were left out.",
  ]
}

// The report on a trip of one minute, which loses just `lost`.
fn report_on_loss(lost: Rate, allowed_loss: Life) -> List<Text> {
  product = Product {
    ..berries(),
    allowed_loss,
    aging: aging.Table([Row { celsius: 0, rate: lost }]),
  }

  load = Load {
    ..load_named("A"),
    product: Frozen.of(product),
    trip: Trip { departed: 0, arrived: 1 },
  }

  assessment = assessed([every_half_hour([0])], product, load.trip)
  describe(load, :assessed(assessment), 3).lines().map(line => Text(line))
}

test "a load that passes isn't shown as over a limit that has part of a minute" {
  lines = report_on_loss(120.02, 120.6)  // That's a limit of 2.01 hours.
  expect lines[0] == "A (berries): PASS"
  expect lines[3] == "  Shelf life used: 2h00.02m at probe 1, of 2h00.6m allowed"
}

// Reads a figure such as 2h00m or 2h00.6m.
fn minutes_in(figure: Str) -> Life {
  (hours, some(rest)) = figure.cut('h') else panic("a figure has hours")
  whole = hours.to_int() else panic("its hours are a number")
  Life(whole * 60) + (Life.read(rest.trim_suffix("m")) else panic("and so are its minutes"))
}

type Thousandths = Int where 0 <= it <= 200_000
type Margin = Int where -1_500 <= it <= 1_500

test "the figures show a load as over its limit exactly when it's rejected for that" (
  limit: Thousandths,
  margin: Margin,
) {
  allowed = Life.units(each(Int(limit), limit.round_up(1_000)))
  lost = Life.units(max(allowed.units + margin, 0))
  lines = report_on_loss(lost, allowed)
  words = lines[3].words().list()
  (shown_lost, shown_allowed) = (minutes_in(words[3]), minutes_in(words[8]))

  expect (shown_lost > shown_allowed) == (lines[0] == "A (berries): REJECT")
  expect lost <= shown_lost < lost + 1 and shown_allowed == allowed
}

test "a logger that recorded nothing has no stretch" {
  expect report_on([readings_at([])], none) == """
    A (berries): REVIEW
      Trip: 1970-01-01 00:00 to 1970-01-01 02:00 UTC, 2h00m
      Old verdict: reject, with no readings
      Shelf life used: at least 0h00m at probe 1, of 5h00m allowed
      Probe 1 has no readings from the trip.
      Probe   Used  Measured  Unknown   Warm  Frozen  Coldest  Warmest
          1  0h00m     0h00m    2h00m  0h00m   0h00m        -        -

    """
}

test "a name can't forge a line of the report" {
  expect describe(load_named("A: PASS\nB"), :unreadable("it's\nlost"), 3) == """
    A: PASS\u{fffd}B (berries): REVIEW
      Trip: 1970-01-01 00:00 to 1970-01-01 02:00 UTC, 2h00m
      The logger can't be read, so the whole trip is unknown: it's\u{fffd}lost

    """
}

fn spells_report(readings: Readings, limit: Size, product: Product = berries()) -> Text {
  describe_spells(assessed([readings], product).probes[0], product, limit)
}

test "a probe with no spells has no lines for them" {
  expect spells_report(every_half_hour([4, 4, 4, 4, 20]), 3) == ""
}

test "extras are rounded after they're added, and a sum is in doubt if one of its spells is" {
  readings = readings_at([(0, 4.1), (1, 0), (2, 10), (12, 0), (20, 4.1), (21, 0)])
  expect spells_report(readings, 0)
    == "  Warm spells at probe 1: 3, cost at least 0h13m extra in 0h12m\n"
  expect spells_report(readings, 1) == """
      Warm spells at probe 1: 3, cost at least 0h13m extra in 0h12m
        1970-01-01 00:02 to 1970-01-01 00:12 UTC, up to 10.0 C, cost 0h12m extra in 0h10m
        Others: 2, cost at least 0h01m extra in 0h02m

    """
  expect spells_report(readings, 2) == """
      Warm spells at probe 1: 3, cost at least 0h13m extra in 0h12m
        1970-01-01 00:00 to 1970-01-01 00:01 UTC, up to 4.1 C, cost 0h01m extra in 0h01m
        1970-01-01 00:02 to 1970-01-01 00:12 UTC, up to 10.0 C, cost 0h12m extra in 0h10m
        Others: 1, cost at least 0h01m extra in 0h01m

    """
  expect not spells_report(readings, 3).contains("Others")
}

test "spells put a probe over the limit only if it would have been within it without them" {
  // It loses 180 minutes, of which 36 are extra.
  (allowed_loss, is_tipped) =
    each((Life(180), false), (Life(179.999), true), (Life(144), true), (Life(143.999), false))
  text = spells_report(every_half_hour([0, 10, 0, 0, 0]), 0, Product { ..berries(), allowed_loss })
  expect text.ends_with(" extra in 0h30m, which put it over the limit\n") == is_tipped
}
