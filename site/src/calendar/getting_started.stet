// What a lead has still to set up.
import icons { Icon }
import ../../../share/setup_step { SetupStep }

pub view GettingStarted(steps_left: List<SetupStep>) {
  <section class="card stack">
    <h2>"Set up the survey"</h2>
    <ol class="steps">
      for step in SetupStep.all {
        <li>
          if steps_left.has(step) {
            <Icon name={icons.circle_dashed}/>
            <a href="/setup?part={step.name}">{step.task}</a>
          } else {
            <Icon name={icons.circle_check} class="done"/>
            <span class="muted"><span class="sr-only">"Done: "</span>{step.task}</span>
          }
        </li>
      }
    </ol>
    <p>"Then " <a href="/people">"invite your surveyors"</a> ", and they can log their visits."</p>
  </section>
}
