// The two surveys. They belong to both builders, so one is spent only when both ask for it.
part of bridge

// Suggests a landmark, or surveys it if that's what the partner has suggested.
pub fn Bridge.survey(edit self, side: Side, round: Int, landmark: Landmark) {
  spec is_agreed = old @suggestion == Suggestion { side: side.other(), landmark }
  claim @follows(old self, side)
  claim if succeeds {
    @surveys.size == old @surveys.size + if is_agreed { 1 } else { 0 }
  }

  claim if succeeds and is_agreed { @surveys.last() == Survey { landmark, round } }
  claim if fails { identical(self, old self) }
  claim @rounds == old @rounds and @placed == old @placed

  // The code asks `prospect`, as the page does, so this says the same without it.
  claim succeeds
    == (round == @rounds.size + 1
      and landmark.first_round(@deal.spans) <= round <= @deal.spans
      and old @surveys.size < 2
      and every taken in old @surveys { taken.landmark != landmark and taken.round != round })

  @check_round(:move, round)
  check_open(@sight(side).prospect(landmark))
  if @suggestion == Suggestion { side: side.other(), landmark } {
    @surveys.push(Survey { landmark, round })
    @suggestion = none
  } else {
    @suggestion = Suggestion { side, landmark }
  }
}

// Takes up the partner's suggestion. It's given the landmark that its builder was shown, since a
// screen may be behind, and it never makes a suggestion in place of a newer one.
pub fn Bridge.agree_to_survey(edit self, side: Side, round: Int, shown: Landmark) {
  claim @follows(old self, side)

  @check_round(:move, round)
  if @suggested_by(side.other()) != shown {
    fail calls.invalid("Your partner is no longer suggesting the {shown.name}.")
  }

  @survey(side, round, shown)
}

fn check_open(prospect: Prospect) {
  match prospect {
    :open => {}
    :surveyed(_) => fail calls.invalid("You've already surveyed that.")
    :none_left => fail calls.invalid("You have no surveys left.")
    :in_mist(until) => fail calls.invalid("That's hidden in the mist until round {until}.")
    :next_round => fail calls.invalid("You can take only one survey in a round.")
  }
}

pub fn Bridge.withdraw_suggestion(edit self, side: Side, round: Int) {
  claim @follows(old self, side)

  @check_round(:move, round)
  if @suggestion?.side == side { @suggestion = none }
}

fn Bridge.suggested_by(self, side: Side) -> Landmark? {
  if @suggestion is some(made) and made.side == side { made.landmark } else { none }
}

fn Bridge.surveys_follow(self, earlier: Bridge, mover: Side) -> Bool {
  if @suggestion != earlier.suggestion and @suggestion?.side == mover.other() { return false }
  if @surveys == earlier.surveys { return true }

  // Otherwise one survey has been added, and it's the one that the partner asked for.
  newest = @surveys.last() else return false
  @surveys[..@surveys.size - 1] == earlier.surveys
    and earlier.suggestion == Suggestion { side: mover.other(), landmark: newest.landmark }
}
