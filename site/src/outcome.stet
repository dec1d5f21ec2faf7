// An attempt's verdict, as a badge, a panel's heading and a round all show it.
import icons { Icon }
import ./drain { Attempt, Verdict }
import ./wording

pub view Outcome(attempt: Attempt) {
  <span class="outcome"><VerdictIcon verdict={attempt.verdict()}/>{wording.badge(attempt)}</span>
}

pub view VerdictIcon(verdict: Verdict) {
  match verdict {
    :empty => <Icon name={icons.circle_dashed}/>
    :only_stops | :rehoused => <Icon name={icons.circle_check}/>
    :pauses => <Icon name={icons.circle_pause}/>
    :stuck => <Icon name={icons.triangle_alert}/>
  }
}
