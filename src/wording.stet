// How the report writes its quantities.
import time
import ./aging { Life }
import ./loss { Stretch }
import ./units { Minute }
import ./warmth { Spell, extra_of }

pub fn duration(minutes: Int) -> Text { "{minutes / 60}h{(minutes % 60).zero_pad(2)}m" }

// This rounds up, so that a loss that's just over the limit doesn't look as if it's on it.
pub fn loss_text(lost: Life) -> Text { duration(lost.to_int(:up)) }

// A loss that's rounded up could seem to pass a limit that has part of a minute, so beside such a
// limit it's exact.
pub fn loss_beside_limit(lost: Life, allowed: Life) -> Text {
  if allowed.to_int(:up) == allowed.to_int(:down) { loss_text(lost) } else { exact_text(lost) }
}

pub fn exact_text(life: Life) -> Text {
  hours = life.to_int(:down) / 60
  minutes = life - Life(hours * 60)
  "{hours}h{if minutes < 10 { "0" } else { "" }}{minutes.text().without_trailing_zeros()}m"
}

pub fn period(from: Minute, to: Minute) -> Text { "{minute_text(from)} to {minute_text(to)} UTC" }

pub fn stretch_text(stretch: Stretch) -> Text {
  cost = "cost {loss_text(stretch.lost)} in {duration(stretch.to - stretch.from)}"
  "{period(stretch.from, stretch.to)}, up to {stretch.warmest} C, {cost}"
}

pub fn spell_text(spell: Spell) -> Text {
  "{period(spell.from, spell.to)}, up to {spell.warmest} C, {cost_text([spell])}"
}

pub fn cost_text(spells: [Spell]) -> Text {
  "cost {extra_text(spells)} in {duration(spells.sum(spell => spell.to - spell.from))}"
}

// The extras are added up before they're rounded.
pub fn extra_text(spells: [Spell]) -> Text {
  extra = "{loss_text(extra_of(spells))} extra"
  if spells.any(spell => spell.is_partial) { "at least {extra}" } else { extra }
}

fn minute_text(minute: Minute) -> Text {
  moment = Moment.from_seconds(minute * 60)
  "{time.date(moment)} {(minute / 60 % 24).zero_pad(2)}:{(minute % 60).zero_pad(2)}"
}

expect duration(0) == "0h00m" and duration(6_005) == "100h05m"
expect loss_text(300) == "5h00m" and loss_text(300.001) == "5h01m"
expect exact_text(300) == "5h00m" and exact_text(70) == "1h10m" and exact_text(69.98) == "1h09.98m"
expect period(65, 1_440) == "1970-01-01 01:05 to 1970-01-02 00:00 UTC"
