// Compares the two verdicts across all the loads, and lists the warm spells that the mean hid.
import printf
import unicode
import ./aging { Life }
import ./hiding { hiding_probe }
import ./manifest { Load }
import ./verdict { Outcome, Verdict }
import ./warmth { extra_of }
import ./wording { duration, extra_text }

type OldVerdict = accept | reject | unreadable

data HiddenSpell { extra: Life, line: Text }

pub type Summary { counts: Map<(OldVerdict, Verdict), Int>, hidden_spells: List<HiddenSpell> }

pub fn Summary.new() -> Summary { Summary { counts: Map(), hidden_spells: [] } }

pub fn Summary.add(edit self, load: Load, outcome: Outcome) {
  claim @all_passed() == ((old self).all_passed() and outcome.verdict() == :pass)

  @counts.increment((old_verdict(outcome), outcome.verdict()))
  if hidden_spell(load, outcome) is some(hidden) { @hidden_spells.push(hidden) }
}

pub fn Summary.all_passed(self) -> Bool { @counts.all((verdicts, _) => verdicts.1 == :pass) }

pub fn Summary.text(self) -> Text {
  var text = "Verdicts compared:\n"
  for line in @comparison().lines() { text.add("  {line}\n") }

  text.add("\nLoads that hid a warm spell behind a good average: {@hidden_spells.size}\n")

  // The sort is stable, so loads that tie stay in the order that they were listed in.
  for hidden in @hidden_spells.sorted_by(each => -each.extra) { text.add("  {hidden.line}\n") }
  text
}

fn Summary.comparison(self) -> Text {
  var rows: List<List<Text>> = [["Old verdict"]]
  for now in Verdict.all { rows[0].push(now.name.upper_ascii()) }
  for before in OldVerdict.all {
    var row: List<Text> = [before.name]
    for now in Verdict.all { row.push("{@counts.get((before, now)) else 0}") }
    rows.push(row)
  }

  unicode.format_table(rows, [:left, :right, :right, :right])
}

fn old_verdict(outcome: Outcome) -> OldVerdict {
  match outcome {
    :assessed(assessment) => if assessment.mean_verdict.is_accepted { :accept } else { :reject }
    :unreadable(_) => :unreadable
  }
}

fn hidden_spell(load: Load, outcome: Outcome) -> HiddenSpell? {
  :assessed(assessment) = outcome else return none
  probe = try hiding_probe(assessment, load.product)
  mean = assessment.mean_verdict.mean else panic("an accepted load has a mean")
  warmest = probe.exposure.warmest else panic("a probe that was warm has a reading")

  name = "{printf.replace_control_chars(load.name)} ({assessment.verdict.name.upper_ascii()})"
  spell =
    "probe {probe.number} was warm for {duration(probe.exposure.warm)} and reached {warmest} C"
  cost = extra_text(probe.exposure.spells)
  HiddenSpell {
    extra: extra_of(probe.exposure.spells),
    line: "{name}: the mean was {mean} C, but {spell}, which cost {cost}",
  }
}
