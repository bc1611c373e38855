import editing { Draft }
import widgets/dialog
import ../../../src/records { Season }
import ../../../src/seasons { ListedSeason }
import ../layout { Field }
import ../words
import ./parts { Part, Row, SaveOrCancel }

pub view SeasonsPart(all: List<ListedSeason>) {
  var draft = Draft<Season>.blank()

  <Part
    is_empty={all.is_empty()}
    empty="Add a season, with the nights that every turbine needs in it."
  >
    view rows() {
      for listed in all { <SeasonRow listed={listed}/> }
    }
    view adding() {
      <h2>"Add a season"</h2>
      <form
        edits={edit @draft}
        key="new"
        on.submit={
          await Server.seasons.add(form)
          form.reset()
        }
      >
        <SeasonFields season={edit @draft}/>
        <button class="primary">"Add season"</button>
      </form>
    }
  </Part>
}

view SeasonRow(listed: ListedSeason) {
  live season = listed.season
  live dates = words.dates(@season.first_night, @season.last_night)

  <Row
    listed={listed}
    name={@season.name}
    detail="{@dates} · {words.nights(@season.nights_needed)} at every turbine"
    on.remove={await Server.seasons.remove(value)}
  >
    view editor(it) { <SeasonEditor listed={listed} on.close={it.close()}/> }
  </Row>
}

view SeasonEditor(listed: ListedSeason, on.close) {
  var draft = Draft.of(listed.season)

  <dialog.Dialog aria-label="Edit season" on.close={on.close()}>
    <form
      edits={edit @draft}
      key={listed.id}
      on.submit={
        await Server.seasons.update(listed.id, form)
        on.close()
      }
    >
      <h2>"Edit season"</h2>
      <SeasonFields season={edit @draft}/>
      <SaveOrCancel on.cancel={on.close()}/>
    </form>
  </dialog.Dialog>
}

view SeasonFields(edit season: Draft<Season>) {
  <Field label="Name" value={edit @season.name} placeholder="Spring" required/>
  <div class="pair">
    <Field label="First night" type="date" value={edit @season.first_night} required/>
    <Field label="Last night" type="date" value={edit @season.last_night} required/>
  </div>
  <Field
    label="Nights every turbine needs"
    inputmode="numeric"
    value={edit @season.nights_needed}
    required
  />
}
