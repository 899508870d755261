import ./bracket_helpers { hydra_of, kinked }

fn headline_of(necks: [Neck]) -> Text { verdict(standings(necks)).headline() }

test "heads vote, and joints don't" {
  necks = [kinked(:salad, [kinked(:cake), kinked(:sushi, [kinked(:cake)])]), kinked(:hero)]
  expect count_heads(necks) == 3
  expect standings(necks).map(row => "{row.lunch.name} {row.votes}").join(", ")
    == "cake 2, hero 1, pizza 0, noodles 0, salad 0, sushi 0"
  expect headline_of(necks) == "Cake for lunch"
}

test "a tie has no winner" {
  expect headline_of(hydra_of("(oo)").necks) == "Pizza or Noodles?"
  expect headline_of(hydra_of("oooo").necks) == "A 4-way tie"
}

test "with no heads there's no lunch" { expect headline_of([]) == "Lunch is off" }
