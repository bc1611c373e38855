// The types of battery, or of card.
import editing { Draft }
import widgets/dialog
import ../../../share/supply_kind { SupplyKind }
import ../../../src/supplies { ListedSupply, RanOutEarly, SupplyDetails }
import ../layout { Field }
import ../words
import ./parts { Part, Row, SaveOrCancel }

table example(kind: SupplyKind) -> Str {
  :battery => "4 × D alkaline"
  :card    => "64 GB"
}

pub view SuppliesPart(kind: SupplyKind, all: List<ListedSupply>, early: List<RanOutEarly>) {
  live shown = all.filter(supply => supply.kind == kind)
  var draft = Draft<SupplyDetails>.blank()

  <Part
    is_empty={@shown.is_empty()}
    empty="Add each type of {kind.noun} that surveyors fit, with the nights that it lasts."
  >
    view rows() {
      for supply in @shown {
        <SupplyRow supply={supply} early={early.first_where(it => it.supply_id == supply.id)}/>
      }
    }
    view adding() {
      <h2>"Add a type of {kind.noun}"</h2>
      <form
        edits={edit @draft}
        key={kind}
        on.submit={
          await Server.supplies.add(kind, form)
          form.reset()
        }
      >
        <SupplyFields kind={kind} details={edit @draft}/>
        <button class="primary">"Add {kind.noun}"</button>
      </form>
    }
  </Part>
}

fn life_in_words(nights: Int, early: RanOutEarly?) -> Text {
  life = "Lasts {words.nights(nights)}"
  found = early else return life
  after = if found.count == 1 { "after" } else { "the soonest after" }
  "{life} · {found.count} ran out early, {after} {words.nights(found.fewest_nights)}"
}

view SupplyRow(supply: ListedSupply, early: RanOutEarly?) {
  <Row
    listed={supply}
    name={supply.details.name}
    detail={life_in_words(supply.details.nights, early)}
    on.remove={await Server.supplies.remove(value)}
  >
    view editor(it) { <SupplyEditor supply={supply} on.close={it.close()}/> }
  </Row>
}

view SupplyEditor(supply: ListedSupply, on.close) {
  var draft = Draft.of(supply.details)

  <dialog.Dialog aria-label="Edit {supply.kind.noun}" on.close={on.close()}>
    <form
      edits={edit @draft}
      key={supply.id}
      on.submit={
        await Server.supplies.update(supply.id, form)
        on.close()
      }
    >
      <h2>"Edit {supply.kind.noun}"</h2>
      <SupplyFields kind={supply.kind} details={edit @draft}/>
      <p class="alert warning">
        "This changes past nights too. For new stock with a different life, add a new type instead."
      </p>
      <SaveOrCancel on.cancel={on.close()}/>
    </form>
  </dialog.Dialog>
}

view SupplyFields(kind: SupplyKind, edit details: Draft<SupplyDetails>) {
  <Field label="Name" value={edit @details.name} placeholder={example(kind)} required/>
  <Field label="Nights it lasts" inputmode="numeric" value={edit @details.nights} required/>
}
