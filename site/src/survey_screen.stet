// One survey's figures, and the flights that they come from.
import icons { Icon }
import ../../src/comparison { Outcome }
import ../../src/survey_results
import ./figures { EstimatedHerds }
import ./layout { Shell }
import ./survey_tables { FlightTable, ObserverTable, SpeciesTable }

view SurveyScreen(id: Int) at "/surveys/{id}" in Shell {
  live found = await Server.survey_results.of_survey(id)
  live counted = @found.flights.count(it => it.tally is not none)
  live waiting = @found.flights.size - @counted

  <title>"{@found.settings.name} · Herd Count"</title>
  <header>
    <hgroup>
      <h1>{@found.settings.name}</h1>
      <p>
        "{@counted.with_noun("flight", "flights")} counted"
        if @waiting > 0 { " · {@waiting} waiting" }
      </p>
    </hgroup>
    <div class="row">
      <a class="button ghost" href="/surveys/{id}/change"><Icon name={icons.pencil}/>"Change"</a>
      <a class="button ghost" href="/downloads/surveys/{id}" rel="external">
        <Icon name={icons.download}/>"Download CSV"
      </a>
    </div>
  </header>
  <Headline outcome={@found.pooled.outcome} min_shared={@found.settings.min_shared}/>
  <p class="prose muted">
    "These figures cover only the strips that were flown. They assume that the flights were flown alike, and give too few herds if some are harder to see than others."
  </p>
  <section class="stack">
    <hgroup>
      <h2>"By species"</h2>
      <p>
        "Each species is estimated by itself, so these needn't add up to the survey's estimate."
      </p>
    </hgroup>
    <SpeciesTable species={@found.pooled.by_species}/>
    <Explanation/>
  </section>
  <section class="stack">
    <h2>"Observers"</h2>
    <ObserverTable found={@found}/>
  </section>
  <section class="stack">
    <hgroup>
      <h2>"Flights"</h2>
      <p>"A flight adds nothing until both of its logs are sealed."</p>
    </hgroup>
    <FlightTable flights={@found.flights}/>
  </section>
}

view Headline(outcome: Outcome, min_shared: Int) {
  live counts = outcome.tally

  <dl class="stats">
    if outcome.estimate is some(estimate) {
      <EstimatedHerds
        estimate={estimate}
        no_range="No range, since one seat saw all of the other's herds"
      />
    }
    <div><dt>"Shared"</dt><dd>{@counts.shared.with_commas()}</dd></div>
    <div><dt>"Front only"</dt><dd>{@counts.front_only.with_commas()}</dd></div>
    <div><dt>"Rear only"</dt><dd>{@counts.rear_only.with_commas()}</dd></div>
  </dl>
  if outcome.estimate is none {
    <p class="alert warning">
      "Too few shared herds for an estimate. The counted flights have {@counts.shared}, and this survey needs {min_shared}."
    </p>
  }
}

view Explanation() {
  <details>
    <summary>"How this is worked out"</summary>
    <div class="stack prose">
      <p>
        "Each flight's logs are paired by themselves, at its saved tolerance. The shared, front-only and rear-only herds are added up, and those sums give the estimate and its range as they do for a flight."
      </p>
      <p>
        "The estimated animals are those seen, plus the missed herds times the average size of the herds that only one observer saw. The density is those animals over the area of the counted flights that list the species."
      </p>
    </div>
  </details>
}
