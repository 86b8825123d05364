// The notebook's list of the conversions that fit its readings.
import ../../share/conversion { Pair }
import ../../share/ratio
import ../../share/sight { Sight }

pub view ConversionList(sight: Sight, partner: Str, pairs: [Pair]) {
  live ratios = ratio.fitting(pairs)

  if @ratios.is_empty() {
    <p class="alert warning">"No conversion fits. Check the readings with {partner}."</p>
  } else {
    <h3>"Conversions that fit"</h3>
    <ul class="list conversions">
      for fit in @ratios key (fit.mine, fit.theirs) {
        <li>
          <b>"{sight.half.unit_name.amount(fit.mine)} = {sight.partner_unit_name.amount(fit.theirs)}"</b>
        </li>
      }
    </ul>
  }
}
