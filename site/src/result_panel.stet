// The finish: both halves at true scale, the miss, and what had been secret.
import extra/zoomable { Zoomable }
import ../../share/ends { Ends }
import ../../share/reveal { Measure, Reveal }
import ../../share/terms { Side }
import ./verdict { pebbles }
import ./whole_bridge { CloseUp, WholeBridge }

// `names` has the west builder's, and then the east's.
pub view ResultPanel(shown: Reveal, names: [Text]) {
  <section class="card scene" aria-label="The whole bridge">
    <Zoomable label="The whole bridge"><WholeBridge shown={shown}/></Zoomable>
    <div class="legend">
      for side in Side.all {
        built = shown.of(side)
        <p class={side.name}>
          <b>{names[Int(side)]}</b>
          "1 {built.half.unit_name.one} was {pebbles(built.unit)}"
        </p>
      }
    </div>
  </section>
}

pub view Findings(shown: Reveal, target: Ends?) {
  <section class="card findings">
    <div class="stack"><h2>"The middle, close up"</h2><CloseUp shown={shown}/></div>
    <div class="stack">
      <h2>"The truth"</h2>
      <dl>
        <dt>"The conversion"</dt>
        <dd>
          "{shown.west.half.unit_name.amount(shown.east.unit)} = {shown.east.half.unit_name.amount(shown.west.unit)}"
        </dd>
        if target is some(ends) { <TrueTarget shown={shown} ends={ends}/> }
        if shown.miss > 0 {
          <dt>"The nearest exact meeting"</dt>
          <dd>{describe(shown, shown.nearest_meeting)}</dd>
        }
        for survey in shown.surveys key survey.landmark {
          <dt>"Your survey of the {survey.landmark.name}"</dt>
          <dd>{describe(shown, survey.measure)}</dd>
        }
      </dl>
      if shown.surveys.is_empty() { <p class="muted">"You built it without a single survey."</p> }
    </div>
  </section>
}

view TrueTarget(shown: Reveal, ends: Ends) {
  live west = ends.west * shown.west.unit
  live east = ends.east * shown.east.unit

  <div class="target">
    <dt>
      if @west == @east {
        "Your target, which was an exact meeting"
      } else {
        "Your target, whose ends were {pebbles((@west - @east).abs())} apart"
      }
    </dt>
    <dd>"{shown.west.half.unit_name.amount(ends.west)}, {pebbles(@west)}"</dd>
    <dd>"{shown.east.half.unit_name.amount(ends.east)}, {pebbles(@east)}"</dd>
  </div>
}

// As in "139 pebbles: 27 herons, 19 oars".
fn describe(shown: Reveal, measure: Measure) -> Text {
  west = shown.west.half.unit_name.amount(measure.west)
  east = shown.east.half.unit_name.amount(measure.east)
  "{pebbles(measure.pebbles)}: {west}, {east}"
}
