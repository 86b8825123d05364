// The form in which a host chooses how many spans each builder gets.
import ../../share/terms { Spans, fewest_spans, most_spans }

pub view HostForm(label: Str, edit spans: Spans, on.host: Spans) {
  <form on.submit={await on.host(@spans)}>
    <div class="choices" role="group" aria-label="Spans for each builder">
      for count in fewest_spans..=most_spans {
        <button
          type="button"
          aria-label="{count} spans"
          aria-pressed={count == @spans}
          on.click={@spans = count}
        >
          "{count}"
        </button>
      }
    </div>
    <p class="muted">"{@spans} spans each. {character(@spans)}"</p>
    <button class="primary">{label}</button>
  </form>
}

table character(spans: Spans) -> Str {
  3..=4 => "A quick game, with little room to recover."
  5..=6 => "Time to measure, talk and correct."
  else  => "A long crossing, with room to change your minds."
}
