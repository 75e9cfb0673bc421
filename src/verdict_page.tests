import ./surveyors

fn reputations(survey: Expedition) -> List<Reputation> {
  Pass.all.map(pass => {
    var trip = copy survey
    trip.stake(pass)
    reputation(trip, trip.verdict() else panic("she has staked"))
  })
}

test "a guess can be right, but only a survey makes her name" {
  guessed = reputations(Expedition(1))
  expect [Reputation.made, :sound, :dented, :ruined].map(kind => guessed.count(got => got == kind))
    == [0, 1, 1, 3]
  expect any seed in 0..10 { reputations(surveyors.shrewd_survey(seed)).has(:made) }
}
