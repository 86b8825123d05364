// The notebook's list of the conversions that fit its readings, each with its best ending.
import widgets/toasts
import ../../share/conversion { Pair }
import ../../share/ending
import ../../share/ends { Ends }
import ../../share/ratio
import ../../share/sight { Sight }
import ../../share/terms { UnitCount }
import ../../src/planning

pub view ConversionList(
  id: Text,
  sight: Sight,
  partner: Str,
  pairs: [Pair],
  partners_tip: UnitCount?,
) {
  live ratios = ratio.fitting(pairs)

  // The proposal appears by the span buttons, which may be out of sight from here.
  fn propose(ends: Ends) {
    await Server.planning.propose(id, ends)
    toasts.show("You proposed {ends.text(sight)}.")
  }

  if @ratios.is_empty() {
    <p class="alert warning">"No conversion fits. Check the readings with {partner}."</p>
  } else {
    <h3>"Conversions that fit"</h3>
    <ul class="list conversions">
      for fit in @ratios key (fit.mine, fit.theirs) {
        best = if partners_tip is some(tip) { ending.best(sight, tip, fit) } else { none }
        <li>
          <div>
            <b>
              "{sight.half.unit_name.amount(fit.mine)} = {sight.partner_unit_name.amount(fit.theirs)}"
            </b>
            if best is some(found) {
              <small class="ending">
                "End at {found.ends.text(sight)}: "
                <span class.success={found.is_exact}>
                  if found.is_exact { "exact" } else { "not exact" }
                </span>
              </small>
            }
          </div>
          if best?.ends is some(ends) {
            <button
              class="small"
              aria-label="Propose {ends.text(sight)}"
              on.click={await propose(ends)}
            >
              "Propose"
            </button>
          }
        </li>
      }
    </ul>
    if partners_tip is none {
      <p class="muted">"Note {partner}'s tip to see the best ending for each."</p>
    }
  }
}
