import ./model { Market, plain_quote }

fn tiered() -> Quote { plain_quote("Acme", [(1, 0.5), (100, 0.25)]) }

test "overbuying pays from the first need that it saves a cent on, up to the break" {
  expect [50, 51, 99, 100].map(need => saving([tiered()], need).units) == [0, 50, 2_450, 0]
  expect last_alike([tiered()], Needs { first: 1, last: 500 }) == 50
  expect last_alike([tiered()], Needs { first: 51, last: 500 }) == 99
}

test "a discount has to beat every supplier's price for just enough" {
  rival = plain_quote("Rival", [(1, 0.3)])
  expect [83, 84].map(need => saving([tiered(), rival], need).units) == [0, 20]
}

test "spare parts that a pack or a minimum forces aren't overbuying" {
  expect saving([Quote { ..tiered(), pack: 100 }], 60) == 0
  expect saving([Quote { ..tiered(), minimum: 100 }], 60) == 0
}

test "the saving matches trying every order" (market: Market) {
  quotes = market.quotes()
  for need in 1..=model.max_need {
    expect saving(quotes, need).units == (model.saved_cents(quotes, need) else 0)
  }
}
