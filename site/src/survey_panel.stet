// The landmarks, and the two surveys that the builders share.
import ../../share/sight { Sight }
import ../../share/terms { Landmark, surveys_per_game }
import ../../src/playing
import ./landmark_art { LandmarkArt }

pub view SurveyPanel(id: Str, sight: Sight, partner: Str) {
  <section class="card stack surveys">
    <header>
      <h2>"Surveys"</h2>
      <span class="badge">"{sight.surveys_left()} of {surveys_per_game} left"</span>
    </header>
    <p class="muted">
      "You each get the same landmark's height, rounded down to your own unit. Taller landmarks give a sharper comparison."
    </p>
    <ul>
      for landmark in Landmark.all {
        prospect = sight.prospect(landmark)
        is_suggested = sight.own_suggestion == landmark or sight.partners_suggestion == landmark
        <li
          aria-label={landmark.title}
          class.faded={prospect is :in_mist(_) | :none_left}
          class.marked={prospect is :surveyed(_) or is_suggested}
        >
          <LandmarkArt landmark={landmark}/>
          <h3>{landmark.title}</h3>
          match prospect {
            :surveyed(height) => <b>{sight.half.unit_name.amount(height)}</b>
            :none_left => <small>"No surveys left"</small>
            :in_mist(until) => <small>"In the mist until round {until}"</small>
            :next_round => <small>"Wait for the next round"</small>
            :open => <Offer id={id} sight={sight} landmark={landmark} partner={partner}/>
          }
        </li>
      }
    </ul>
  </section>
}

view Offer(id: Str, sight: Sight, landmark: Landmark, partner: Str) {
  if sight.own_suggestion == landmark {
    <small>"Waiting for {partner}"</small>
    <button class="small" on.click={await Server.playing.withdraw_suggestion(id, sight.round())}>
      "Never mind"
    </button>
  } else if sight.partners_suggestion == landmark {
    <small>"{partner} suggests this"</small>
    <button
      class="small primary"
      aria-label="Agree: survey the {landmark.name}"
      on.click={await Server.playing.agree_to_survey(id, sight.round(), landmark)}
    >
      "Agree"
    </button>
  } else {
    <button
      class="small"
      aria-label="Suggest: survey the {landmark.name}"
      on.click={await Server.playing.survey(id, sight.round(), landmark)}
    >
      "Suggest"
    </button>
  }
}
