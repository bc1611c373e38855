// The calendar's warning of findings whose recorder stood at no turbine on their first night.
import locale
import ../../../src/strays { Stray }

pub view StrayWarning(strays: List<Stray>) {
  <div class="alert warning strays" role="status">
    <p>
      <strong>
        if strays.size == 1 {
          "A finding is about a recorder that stood at no turbine that night."
        } else {
          "{strays.size.with_commas()} findings are about a recorder that stood at no turbine that night."
        }
      </strong>
      " Nights that were lost may show as covered. Correct the visits, or strike the finding out and record it about the right recorder."
    </p>
    <ul>
      for stray in strays {
        <li>
          <a href="/recorders/{stray.recorder_id}">{stray.recorder}</a>
          ", on the night of {locale.date(stray.first_night)}"
        </li>
      }
    </ul>
  </div>
}
