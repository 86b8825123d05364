// Whether a round is under way. A call names the round that its builder was looking at, since their
// screen may be behind. Each move checks that itself, and any other route asks `Seat.check_round`.
part of bridge

// The kinds of call that name a round. All are refused at the same times, but in different words.
pub type RoundCall = move | take_back | note_tip | send_height

pub fn Bridge.check_round(self, call: RoundCall, round: Int) {
  claim succeeds == (round == @rounds.size + 1 and round <= @deal.spans)

  if @is_finished() or round != @round() {
    fail calls.invalid(refusal(call, 1 <= round < @round(), @is_finished()))
  }
}

pub const already_finished = "This bridge is already finished."

table refusal(call: RoundCall, is_round_built: Bool, is_bridge_finished: Bool) -> Str {
  :send_height | _    | _    => "That round is over, so your height wasn't sent."
  :take_back   | true | _    => "Your partner has placed their span too, so yours is already built."
  _            | _    | true => already_finished
  :note_tip    | _    | _    => "That round is over, so your partner's tip may have moved."
  _            | _    | _    => "That round is over. Have a look at the new one before you move."
}
