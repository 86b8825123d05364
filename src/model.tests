// Plays generated moves on a Bridge and on a plain model of NOTES.md, and compares all that each
// builder is shown after every one. The model calls none of the game's code.
import ../share/sight { Half, Prospect, Reading, Sight }
import ../share/terms { Landmark, Rise, Side }
import ./bridge { Bridge }
import ./deal { small_deal }

// These are the small deal's, by side and then by landmark.
const banks = [12, 11]
const units = [5, 7]
const readings = [[6, 14, 27, 80], [4, 10, 19, 57]]
const first_rounds = [1, 1, 2, 3]

type Move = place(Rise) | take_back | survey(Landmark) | agree(Landmark) | withdraw

// Each list has the west builder's, and then the east's.
type Model {
  built: List<List<Rise>> = [[], []],
  placed: List<Rise?> = [none, none],
  wanted: List<Landmark?> = [none, none],
  surveyed: List<(Landmark, Int)> = [],  // with the round
}

fn Model.round(self) -> Int { @built[0].size + 1 }

fn Model.prospect(self, me: Int, landmark: Landmark) -> Prospect {
  if @surveyed.any(it => it.0 == landmark) { return :surveyed(readings[me][Int(landmark)]) }
  is_used_up = @surveyed.any(it => it.1 == @round())
  if @surveyed.size == 2 or (is_used_up and @round() == 3) { return :none_left }
  if @round() < first_rounds[Int(landmark)] { return :in_mist(first_rounds[Int(landmark)]) }
  if is_used_up { :next_round } else { :open }
}

// Returns whether the move is allowed.
fn Model.make(edit self, me: Int, round: Int, move: Move) -> Bool {
  if round != @round() or round > 3 { return false }
  match move {
    :place(rise) => {
      if @placed[me] is not none { return false }
      @placed[me] = rise
      if (@placed[0], @placed[1]) is (some(west), some(east)) {
        @built = [@built[0] + [west], @built[1] + [east]]
        @placed = [none, none]
        @wanted = [none, none]
      }
    }
    :take_back => @placed[me] = none
    :survey(landmark) => {
      if @prospect(me, landmark) is not :open { return false }
      is_agreed = @wanted[1 - me] == landmark
      @wanted = [none, none]
      if is_agreed { @surveyed.push((landmark, round)) } else { @wanted[me] = landmark }
    }
    :agree(landmark) => {
      if @wanted[1 - me] != landmark { return false }
      @wanted = [none, none]
      @surveyed.push((landmark, round))
    }
    :withdraw => @wanted[me] = none
  }

  true
}

fn Model.sight(self, me: Int) -> Sight {
  Sight {
    side: Side.all[me],
    spans: 3,
    half: Half {
      unit_name: if me == 0 { :heron } else { :oar },
      bank: banks[me],
      rises: @built[me],
    },
    placed: @placed[me],
    partner_unit_name: if me == 0 { :oar } else { :heron },
    has_partner_placed: @placed[1 - me] is not none,
    readings: @surveyed.map(((landmark, round)) => {
      Reading { landmark, round, height: readings[me][Int(landmark)] }
    }),
    own_suggestion: @wanted[me],
    partners_suggestion: @wanted[1 - me],
  }
}

fn Model.miss(self) -> Int? {
  tips = [0, 1].map(me => (banks[me] + @built[me].sum(rise => Int(rise))) * units[me])
  if @round() > 3 { (tips[0] - tips[1]).abs() } else { none }
}

fn make(edit bridge: Bridge, side: Side, round: Int, move: Move) {
  match move {
    :place(rise) => bridge.place(side, round, rise)
    :take_back => bridge.take_back(side, round)
    :survey(landmark) => bridge.survey(side, round, landmark)
    :agree(landmark) => bridge.agree_to_survey(side, round, landmark)
    :withdraw => bridge.withdraw_suggestion(side, round)
  }
}

// Random moves seldom agree on a survey or finish a bridge, so `both` has each builder make one.
type Step = one(Side, Move) | both(Move) | wrong_round(Side, Move, round: Int)

test "a bridge agrees with a plain model" (steps: List<Step>) {
  var bridge = Bridge(small_deal()), model = Model {}
  for step in steps {
    moves: List<(Side, Int, Move)> = match step {
      :one(side, move) => [(side, model.round(), move)]
      :both(move) => [(:east, model.round(), move), (:west, model.round(), move)]
      :wrong_round(side, move, round) => [(side, round, move)]
    }

    for (side, round, move) in moves {
      if model.make(Int(side), round, move) {
        expect make(edit bridge, side, round, move) succeeds
      } else {
        expect make(edit bridge, side, round, move) fails _
      }

      expect bridge.reveal()?.miss == model.miss()
      for me, viewer in Side.all {
        sight = bridge.sight(viewer)
        expect sight == model.sight(me)
        if sight.is_finished() { continue }
        expect Landmark.all.map(it => sight.prospect(it))
          == Landmark.all.map(it => model.prospect(me, it))
      }
    }
  }
}
