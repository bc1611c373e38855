// What the whole farm's calendar and a turbine's have in common.
import ../../../share/outlook { Outlook }
import ../../../src/nights { Period }
import ../../../src/seasons { ListedSeason }
import ../words
import ./runs { Look }

pub view Legend(children: view()) {
  <ul class="legend" aria-label="Key">
    for look in Look.all {
      <li><span class="swatch night-{look.name}"></span>{look.title}</li>
    }
    children()
  </ul>
}

pub view OutlookBadge(outlook: Outlook) {
  <span class="badge {outlook.tone}">{outlook.title}</span>
}

pub view SeasonPicker(seasons: List<ListedSeason>, shown_id: Text, on.pick: Text) {
  if seasons.size > 1 {
    <select class="season-picker" aria-label="Season" value={shown_id} on.change={on.pick(value)}>
      for listed in seasons { <option value={listed.id}>{listed.season.name}</option> }
    </select>
  }
}

pub view SeasonLine(period: Period) {
  live dates = words.dates(period.first_night, period.last_night)

  <p>"{period.name} · {@dates} · {words.nights(period.nights_needed)} needed at every turbine"</p>
}
