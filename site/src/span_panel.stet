// The picture of a builder's half, and the controls for this round's span.
import ../../share/sight { Sight }
import ../../share/terms { Rise, UnitCount, UnitName, steepest }
import ../../src/playing
import ./own_half { OwnHalf }

// Give this the round as its key, so that each round begins with nothing chosen. A double click
// then can't place the next span too. `target` is this builder's own end of it.
pub view SpanPanel(id: Str, sight: Sight, partner: Str, target: UnitCount?) {
  var chosen: Rise? = none
  live unit_name = sight.half.unit_name
  live next_rise = if sight.placed is none { @chosen } else { sight.placed }

  <OwnHalf sight={sight} next_rise={@next_rise} target={target}/>
  <div class="controls">
    <header>
      <h2>"Your tip is at " <b>{@unit_name.amount(sight.half.tip())}</b></h2>
      <p class="status" class.success={sight.has_partner_placed} role="status">
        if sight.has_partner_placed {
          "{partner} has placed a span"
        } else {
          "{partner} is still choosing"
        }
      </p>
    </header>
    if sight.placed is some(rise) {
      <div class="placed">
        <p>"Your span {describe(rise, @unit_name)}. It's built when {partner} places theirs."</p>
        <button on.click={await Server.playing.take_back(id, sight.round())}>"Take it back"</button>
      </div>
    } else {
      <form
        on.submit={if @chosen is some(rise) { await Server.playing.place(id, sight.round(), rise) }}
      >
        <RisePicker chosen={edit @chosen} unit_name={@unit_name}/>
        <button class="primary" disabled={@chosen is none}>
          if sight.round() == sight.spans {
            "Place the last span"
          } else {
            "Place span {sight.round()}"
          }
        </button>
      </form>
    }

    if target is some(end) and not sight.can_reach(end) {
      <p class="alert warning" role="alert">"The target is out of your reach."</p>
    } else if target is some(end)
        and @next_rise is some(rise)
        and not sight.can_reach_after(rise, end) {
      <p class="alert warning" role="alert">"This span would put the target out of your reach."</p>
    }

    // The surveys may be out of sight below, and finishing the round would drop this suggestion.
    // It goes last, so that it doesn't move the buttons when it appears.
    if sight.partners_suggestion is some(landmark) {
      // With this key, a press that began on one suggestion can't land on the next.
      <div key={landmark} class="nudge" role="status">
        <p>"{partner} would like to survey the {landmark.name} this round."</p>
        <button
          class="small"
          on.click={await Server.playing.agree_to_survey(id, sight.round(), landmark)}
        >
          "Survey it"
        </button>
      </div>
    }
  </div>
}

view RisePicker(edit chosen: Rise?, unit_name: UnitName) {
  <div class="choices" role="group" aria-label="Your next span, in {unit_name.many}">
    for rise in -steepest..=steepest {
      <button
        type="button"
        aria-label={label(rise)}
        aria-pressed={@chosen == rise}
        on.click={@chosen = rise}
      >
        <svg viewBox="0 0 28 20" aria-hidden="true">
          <line x1="3" y1={10.0 + 2.5 * F64(rise)} x2="25" y2={10.0 - 2.5 * F64(rise)}/>
        </svg>
        {signed(rise)}
      </button>
    }
  </div>
}

fn label(rise: Rise) -> Text {
  if rise > 0 { "Raise by {rise}" } else if rise < 0 { "Lower by {-rise}" } else { "Keep level" }
}

fn signed(rise: Rise) -> Text {
  if rise > 0 { "+{rise}" } else if rise < 0 { "−{-rise}" } else { "0" }
}

fn describe(rise: Rise, unit_name: UnitName) -> Text {
  if rise == 0 { return "is level" }
  "{if rise > 0 { "rises" } else { "falls" }} by {unit_name.amount(rise.abs())}"
}
