// Describes one load for the person who has to accept it or turn it away.
import printf
import unicode
import ./exposure { Exposure }
import ./hiding { was_tipped_over }
import ./logger { MeanVerdict }
import ./manifest { Load }
import ./product { Product }
import ./units { Celsius }
import ./verdict { Assessment, Outcome, Probe }
import ./warmth { select_costliest }
import ./wording {
  cost_text, duration, exact_text, loss_beside_limit, loss_text, period, spell_text, stretch_text,
}

// The whole report on a load, with up to `spell_limit` of each probe's spells.
pub fn describe(load: Load, outcome: Outcome, spell_limit: Size) -> Text {
  trip = load.trip
  heading = "{load.name} ({load.product.name}): {outcome.verdict().name.upper_ascii()}"
  details = match outcome {
    :assessed(assessment) => details_of(assessment, load.product)
    :unreadable(reason) => ["The logger can't be read, so the whole trip is unknown: {reason}"]
  }

  // Names come from other people's files, and mustn't be able to forge a line.
  var text = printf.replace_control_chars(heading) + "\n"
  text.add("  Trip: {period(trip.departed, trip.arrived)}, {duration(trip.minutes())}\n")
  for line in details { text.add("  {printf.replace_control_chars(line)}\n") }
  if outcome is :assessed(assessment) {
    for probe in assessment.probes { text.add(describe_spells(probe, load.product, spell_limit)) }
  }

  text
}

// Shows up to `limit` of the probe's spells, or nothing if it has none.
fn describe_spells(probe: Probe, product: Product, limit: Size) -> Text {
  spells = probe.exposure.spells
  if spells.is_empty() { return "" }

  ending = if was_tipped_over(probe, product) { ", which put it over the limit" } else { "" }
  var text = "  Warm spells at probe {probe.number}: {spells.size}, {cost_text(spells)}{ending}\n"

  selection = select_costliest(spells, limit)
  for spell in selection.shown { text.add("    {spell_text(spell)}\n") }
  if not selection.shown.is_empty() and not selection.others.is_empty() {
    text.add("    Others: {selection.others.size}, {cost_text(selection.others)}\n")
  }

  text
}

fn details_of(assessment: Assessment, product: Product) -> List<Text> {
  // The stretch that's shown is that of the probe that lost the most.
  claim if assessment.most_aged().exposure.costliest is some(stretch) {
    result.get(2) == "Costliest stretch: {stretch_text(stretch)}"
  }

  probe = assessment.most_aged()
  is_partial = assessment.probes.any(each => each.findings.leave_doubt())
  lost = loss_beside_limit(probe.exposure.lost, product.allowed_loss)
  used = if is_partial { "at least {lost}" } else { lost }
  allowed = exact_text(product.allowed_loss)

  var lines: List<Text> = [
    "Old verdict: {old_verdict(assessment.mean_verdict)}",
    "Shelf life used: {used} at probe {probe.number}, of {allowed} allowed",
  ]
  if probe.exposure.costliest is some(stretch) {
    lines.push("Costliest stretch: {stretch_text(stretch)}")
  }

  lines.append(assessment.probes.flat_map(each => remarks(each, product)))
  lines.append(probe_table(assessment.probes))
  lines
}

fn old_verdict(judged: MeanVerdict) -> Text {
  word = if judged.is_accepted { "accept" } else { "reject" }
  if judged.mean is some(mean) {
    "{word}, on a mean of {mean} C"
  } else {
    "{word}, with no readings"
  }
}

// What's wrong at the probe, and then its glitches, which are only a notice.
fn remarks(probe: Probe, product: Product) -> List<Text> {
  var remarks = List<Text>()
  if probe.findings.lost_too_much { remarks.push("used more shelf life than is allowed") }
  if probe.findings.froze {
    remarks.push("fell to the freezing point of {product.freezes_at} C or below")
  }

  if probe.findings.was_off_table {
    remarks.push("rose past the aging table's end at {product.aging.warmest()} C")
  }

  if probe.findings.was_silent { remarks.push(silence(probe.exposure, product)) }
  if probe.exposure.glitches > 0 { remarks.push(glitch_notice(probe.exposure.glitches)) }
  remarks.map(remark => "Probe {probe.number} {remark}.")
}

fn silence(exposure: Exposure, product: Product) -> Text {
  if exposure.warmest is none { return "has no readings from the trip" }
  "was silent for {duration(exposure.longest_silence)}, and the allowed gap is {duration(product.allowed_gap)}"
}

fn glitch_notice(count: Size) -> Text {
  if count == 1 { return "had 1 glitch, which was left out" }
  "had {count} glitches, which were left out"
}

fn probe_table(probes: [Probe]) -> List<Text> {
  var rows: List<List<Text>> = [
    ["Probe", "Used", "Measured", "Unknown", "Warm", "Frozen", "Coldest", "Warmest"],
  ]

  for probe in probes {
    exposure = probe.exposure
    rows.push([
      "{probe.number}",
      loss_text(exposure.lost),
      duration(exposure.measured),
      duration(exposure.unknown),
      duration(exposure.warm),
      duration(exposure.frozen),
      temperature(exposure.coldest),
      temperature(exposure.warmest),
    ])
  }

  table = unicode.format_table(rows, List.filled(rows[0].size, unicode.Align.right))
  table.lines().map(line => Text(line))
}

fn temperature(celsius: Celsius?) -> Text {
  if celsius is some(known) { "{known} C" } else { "-" }
}
