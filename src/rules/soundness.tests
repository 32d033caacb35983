import ../game { Proposal, Seat, Word }
import ./samples { broken_game_rule, building, gathering, voting }

test "the host and each author have a seat, and nobody has two" {
  expect seats_each_player_once(each(gathering(), building(), voting()))

  strangers_word = Word { text: "ANT", author_id: "di", overlap: 0 }
  expect not seats_each_player_once(
    each(
      Game { ..gathering(), host_id: "di" },
      Game { ..gathering(), seats: gathering().seats + [Seat { player_id: "bo" }] },
      Game { ..building(), bridge: [strangers_word] },
      Game { ..building(), fallen: [strangers_word] },
      Game { ..gathering(), fallen: building().bridge },
      Game { ..building(), proposal: Proposal.to_lay(strangers_word) },
      Game { ..building(), stage: :gathering },
    )
  )
}

test "the turn is with someone who can take it" {
  deserted = Game { ..building(), away: Set.of(["ann", "bo", "cy"]) }
  expect can_go_on(each(gathering(), building(), voting(), deserted))
  expect not can_go_on(
    each(
      Game { ..gathering(), turn: 1 },
      Game { ..gathering(), away: Set.of(["ann"]) },
      Game { ..building(), turn: 3 },
      Game { ..building(), away: Set.of(["bo", "cy"]) },
      Game { ..voting(), turn: 2 },
      Game { ..voting(), stage: :called_off },
    )
  )
}

test "a change that leaves the turn with someone who is away isn't saved" {
  expect broken_game_rule(building(), "bo", game => { game.away = Set.of(["bo"]) })
    == "the turn is with someone who can take it"
}

test "a gap is spanned by its bridge, and never by one word" {
  var start = voting(gap: 10)
  some(:lay(second)) = start.proposal.take()?.motion else panic("there's none")
  spanned = Game { ..start, stage: :spanned, bridge: start.bridge + [second] }
  expect spans_with_a_joint(each(gathering(), building(), voting(), spanned))

  long = Word { text: "METABOLISE", author_id: "bo", overlap: 0 }
  expect not spans_with_a_joint(
    each(
      Game { ..spanned, stage: :building },
      Game { ..spanned, bridge: start.bridge },
      Game { ..spanned, bridge: [] },
      Game { ..spanned, bridge: [long] },
      Game { ..start, bridge: [], proposal: Proposal.to_lay(long) },
    )
  )
}
