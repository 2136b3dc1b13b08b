// The screens on which an ecologist makes a survey, and changes one. They ask for no survey's
// figures, so one that's too slow to open can still be mended.
import calls
import editing { Draft }
import fields
import icons { Icon }
import locale
import router
import time
import extra/data_table { DataTable }
import widgets/dialog
import widgets/toasts
import ../../src/flights { ShownFlight }
import ../../src/surveys { ShownSurvey }
import ./layout { Field, Shell }
import ./stage { Stage, StageBadge, stage_of }
import ./table_parts { Pager }

data SurveyRow { id: Int, name: Text, flights: Int }

SurveyRow is fields.Fields

view SurveysScreen() at "/surveys" in Shell {
  live listed = await Server.surveys.list()
  live rows =
    @listed.map(it => SurveyRow { id: it.id, name: it.settings.name, flights: it.flight_ids.size })
  live columns = [
    data_table.column("name", "Survey", cell_class: "wrap"),
    data_table.column("flights", "Flights"),
    data_table.actions_column("Actions"),
  ]
  live table = data_table.table(@rows, row => "{row.id}", @columns)

  <title>"Surveys · Herd Count"</title>
  <hgroup>
    <h1>"Surveys"</h1>
    <p>"A survey pools several flights into one estimate. Observers don't see surveys."</p>
  </hgroup>
  <data_table.Table table={@table} label="Surveys" empty="There are no surveys yet.">
    view cell(row, field) {
      match field {
        "name" => <a href="/surveys/{row.id}">{row.name}</a>
        "actions" => <a
          class="button ghost icon small"
          href="/surveys/{row.id}/change"
          aria-label="Change {row.name}"
        >
          <Icon name={icons.pencil}/>
        </a>
        else => "{row.flights}"
      }
    }
  </data_table.Table>
  <Pager table={@table}/>
  <h2>"New survey"</h2>
  <form
    class="card form-page"
    on.submit={
      id = await Server.surveys.add(form)
      form.reset()
      router.push("/surveys/{id}/change")
    }
  >
    <Field label="Name" name="name" placeholder="Dry season" required autocomplete="off"/>
    <button class="primary">"Make the survey"</button>
  </form>
}

view ChangeSurvey(id: Int) at "/surveys/{id}/change" in Shell {
  live saved = await Server.surveys.one(id)
  live listed = await Server.flights.list()
  var draft = Draft.of(@saved.settings)

  <title>"Change the survey · Herd Count"</title>
  <header>
    <h1>"Change the survey"</h1>
    <div class="row">
      <DeleteButton saved={@saved}/>
      <a class="button primary" href="/surveys/{id}">"See the results"</a>
    </div>
  </header>
  <form
    class="card form-page"
    edits={edit @draft}
    key={id}
    on.submit={
      await Server.surveys.change(id, form)
      toasts.show("Saved")
    }
  >
    <Field label="Name" value={edit @draft.name} required/>
    <Field
      label="Fewest shared herds for an estimate"
      hint="With fewer than 7, the estimate tends to be too low."
      inputmode="numeric"
      value={edit @draft.min_shared}
      required
    />
    <button>"Save"</button>
  </form>
  <section class="stack">
    <hgroup>
      <h2>"Flights"</h2>
      <p>"This survey has {@saved.flight_ids.size.with_noun("flight", "flights")}."</p>
    </hgroup>
    <FlightChooser saved={@saved} flights={@listed.map(it => it.flight)}/>
  </section>
}

view DeleteButton(saved: ShownSurvey) {
  live decision = calls.deciding_on(saved)

  <button
    class="ghost"
    on.click={
      question = "Delete {saved.settings.name}? Its flights are kept."
      if await dialog.confirm(question, accept: "Delete the survey", is_destructive: true) {
        await Server.surveys.delete(@decision.seen)
        router.push("/surveys")
      }
    }
  >
    <Icon name={icons.trash}/>"Delete"
  </button>
}

data FlightRow { id: Int, strip: Text, date: time.Date, stage: Stage, is_chosen: Bool }

FlightRow is fields.Fields

view FlightChooser(saved: ShownSurvey, flights: List<ShownFlight>) {
  live rows = flights.map(it => FlightRow {
    id: it.id,
    strip: it.plan.strip,
    date: it.plan.date,
    stage: stage_of(it),
    is_chosen: saved.flight_ids.has(it.id),
  })

  live columns = [
    data_table.column("strip", "Strip", cell_class: "wrap"),
    data_table.column("id", "Flight"),
    data_table.column("date", "Date"),
    data_table.column("stage", "Logs", searchable: false),
    data_table.column("is_chosen", "In this survey", filter: true),
    data_table.actions_column("Actions", width: 96),
  ]
  live table = data_table.table(@rows, row => "{row.id}", @columns)

  <DataTable table={@table} label="Flights to choose from" empty="No flight has been planned yet.">
    view cell(row, field) {
      match field {
        "date" => "{locale.date(row.date)}"
        "stage" => <StageBadge stage={row.stage}/>
        "actions" => <ChoiceButton id={saved.id} row={row}/>
        else => "{@table.cell_text(row, field)}"
      }
    }
  </DataTable>
}

view ChoiceButton(id: Int, row: FlightRow) {
  live verb = if row.is_chosen { "Remove" } else { "Add" }

  <button
    class="small"
    aria-label="{@verb} flight {row.id}"
    on.click={
      if row.is_chosen {
        await Server.surveys.remove_flight(id, row.id)
      } else {
        await Server.surveys.add_flight(id, row.id)
      }
    }
  >
    {@verb}
  </button>
}
