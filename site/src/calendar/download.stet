// The calendar as a spreadsheet, for matching against the recordings or putting in a report.
import csv
import icons { Icon }
import ../../../src/nights { Period, TurbineNights }

pub view DownloadButton(turbines: List<TurbineNights>, period: Period) {
  fn download() {
    Files.download(
      Files.from_bytes("{period.name} nights.csv", "text/csv", sheet(turbines, period))
    )
  }

  <button class="ghost small" on.click={download()}>
    <Icon name={icons.download}/>
    "Download CSV"
  </button>
}

// It has a row for each turbine and each night that's over.
fn sheet(turbines: [TurbineNights], period: Period) -> Text {
  var writer = csv.Writer.for_people(',', [:words])
  writer.write_row(["Turbine", "Night", "Result", "Reason"])
  past = period.first_night.through(period.last_night)[..period.past_count]
  for turbine in turbines {
    for i, night in past {
      outcome = turbine.outcomes[i]
      writer.write_row([turbine.name, "{night}", outcome.verdict.title, outcome.reason])
    }
  }

  "\u{feff}{writer.take_text()}"  // Excel needs this mark to read it as UTF-8.
}
