// Where two builders say that they'll meet. It's only talk, so it knows nothing of the bridge.
must only panic explicitly

import calls
import json { Json }
import ../share/ends { Ends }
import ../share/terms { Side }

pub data Proposal { side: Side, ends: Ends }

pub data Plan { proposal: Proposal? = none, target: Ends? = none }

// Both builders are sent all of it.
pub Plan is Json

pub fn Plan.propose(edit self, side: Side, ends: Ends) { @proposal = Proposal { side, ends } }

// This and the next two are given the numbers that their builder was shown, since a screen may be
// behind.
pub fn Plan.agree(edit self, side: Side, shown: Ends) {
  if @proposer_of(shown) == side {
    fail calls.invalid("Only your partner can agree to your proposal.")
  }

  @target = shown
  @proposal = none
}

pub fn Plan.withdraw(edit self, side: Side, shown: Ends) {
  if @proposer_of(shown) != side {
    fail calls.invalid("Only your partner can withdraw their proposal.")
  }

  @proposal = none
}

pub fn Plan.drop_target(edit self, shown: Ends) {
  if @target is some(target) and target != shown {
    fail calls.invalid("Your target has changed. Have a look at the new one before you drop it.")
  }

  @target = none
}

fn Plan.proposer_of(self, shown: Ends) -> Side {
  if @proposal is some(proposal) and proposal.ends == shown { return proposal.side }
  fail calls.invalid("Those numbers are no longer proposed.")
}

// Whether one step by `mover` may turn `earlier` into this. The store asks it of every change.
pub fn Plan.follows(self, earlier: Plan, mover: Side) -> Bool {
  // A new target is just what the mover's partner proposed, and nobody proposes in another's name.
  claim if result and @target is some(ends) and @target != earlier.target {
    earlier.proposal is some(agreed) and agreed.side != mover and agreed.ends == ends
  }

  claim if result and @proposal is some(made) and @proposal != earlier.proposal {
    made.side == mover
  }

  is_partners = earlier.proposal?.side == mover.other()
  if is_partners and @proposal is none { return @target == earlier.proposal?.ends }
  (@target is none or @target == earlier.target)
    and (@proposal == earlier.proposal or @proposal?.side != mover.other())
}
