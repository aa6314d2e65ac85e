import ./aging { Life }
import ./fixtures { assessed, berries, every_half_hour }
import ./units { Celsius }

// Each probe is read every half hour. Returns the number of the one that hid a spell.
fn hider_among(probes: [List<Celsius>], product: Product = berries()) -> Int? {
  assessment = assessed(probes.map(temperatures => every_half_hour(temperatures)), product)
  hiding_probe(assessment, product)?.number
}

fn berries_listed_from(hidden_spell_threshold: Life) -> Product {
  Product { ..berries(), hidden_spell_threshold }
}

const cold: List<Celsius> = [0, 0, 0, 0, 0]
const spoiled: List<Celsius> = [0, 0, 20, 0, 0]
const worse: List<Celsius> = [0, 20, 20, 0, 0]

test "a warm spell is hidden if the mean accepted it and it did harm" {
  expect hider_among([cold, spoiled, worse, worse]) == 3
  expect hider_among([[0, 0, 10, 0, 0]]) == 1

  expect hiding_probe(assessed([every_half_hour(spoiled)], is_accepted: false), berries()) is none
  expect hider_among([[0, 0, 0, 0, 25]]) is none
  expect hider_among([[0, 0, 6.4, 0, 0]]) is none
  expect hider_among([[0, 0, -5, 0, 0]]) is none
}

test "a trip that was only too long hid no warm spell" {
  product = Product { ..berries(), allowed_loss: 100 }
  assessment = assessed([every_half_hour(cold)], product)
  expect assessment.verdict == :reject and hiding_probe(assessment, product) is none
}

test "spells are hidden from just the threshold up, and even one of 0 takes a spell" {
  expect hider_among([[0, 0, 6.5, 0, 0]], berries_listed_from(15)) == 1
  expect hider_among([[0, 0, 6.5, 0, 0]], berries_listed_from(15.001)) is none
  expect hider_among([cold], berries_listed_from(0)) is none
}
