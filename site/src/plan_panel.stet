// The builders' target, any proposal for a new one, and the form for making one.
import ../../share/sight { Sight }
import ../../share/terms { Side }
import ../../src/plan { Plan, Proposal }
import ../../src/planning

pub view PlanPanel(id: Text, sight: Sight, partner: Str, plan: Plan) {
  <div class="plan" role="group" aria-label="Your target">
    <div class="lines" role="status">
      if plan.target is some(target) {
        // With this key, a press that began on one target can't land on the next.
        <div key={target.text(sight)} class="line agreed">
          <p>"Your target is " <b>{target.text(sight)}</b> "."</p>
          <button class="small" on.click={await Server.planning.drop_target(id, target)}>
            "Drop the target"
          </button>
        </div>
      } else {
        <p class="muted">"You have no target."</p>
      }
      if plan.proposal is some(proposal) {
        // With this key, a press that began on one proposal can't land on the next.
        <ProposalLine
          key="{proposal.side.name} {proposal.ends.text(sight)}"
          id={id}
          sight={sight}
          partner={partner}
          proposal={proposal}
        />
      }
    </div>
    <form
      on.submit={
        await Server.planning.propose(id, form)
        form.reset()
      }
    >
      <EndField name="west" side={:west} sight={sight} partner={partner}/>
      <EndField name="east" side={:east} sight={sight} partner={partner}/>
      <button>"Propose"</button>
    </form>
  </div>
}

view ProposalLine(id: Text, sight: Sight, partner: Str, proposal: Proposal) {
  live ends = proposal.ends

  <div class="line proposal">
    if proposal.side == sight.side {
      <p>"You propose " <b>{@ends.text(sight)}</b> ". It's up to {partner} to agree."</p>
      <button class="small" on.click={await Server.planning.withdraw(id, @ends)}>"Withdraw"</button>
    } else {
      <p>"{partner} proposes " <b>{@ends.text(sight)}</b> "."</p>
      <button class="small primary" on.click={await Server.planning.agree(id, @ends)}>
        "Agree"
      </button>
    }
  </div>
}

view EndField(side: Side, sight: Sight, partner: Str, ...input) {
  <div>
    <label>
      "{if side == sight.side { "Your" } else { "{partner}'s" }} end, in {sight.unit_name(side).many}"
      <input inputmode="numeric" autocomplete="off" .../>
    </label>
  </div>
}
