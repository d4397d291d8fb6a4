// The manager's rules beside others, over the whole of the same evening.
import ../clock
import ../comparison { Crowd, Plan, Trial }
import ../console
import ../curb
import ../metrics { Metric }
import ../plans
import ./charts
import ./plan_table { PlanTable }
import ./timeline { HourAxis }

var rival_name = "No console"

pub view Compare() {
  live ours = Trial(console.tonight, Plan { name: "Your rules", rules: console.rules })
  live others = plans.all.map(plan => Trial(console.tonight, plan))
  live rival = @others.first_where(trial => trial.plan.name == @rival_name) else @others[0]

  <section class="panel padded">
    <div class="row">
      <h2>"Your rules, against"</h2>
      <select aria-label="Compare against" value={@rival.plan.name} on.change={@rival_name = value}>
        for plan in plans.all { <option value={plan.name}>{plan.name}</option> }
      </select>
      <small class="muted end">
        "The whole evening, with the same flights, riders and drivers each time"
      </small>
    </div>
    <Differences ours={@ours} rival={@rival}/>
    <Overlay
      title="Cars at the terminal"
      ours={@ours.cars}
      rival={@rival.cars}
      limit={curb.spaces}
    />
    <Overlay title="Riders waiting" ours={@ours.riders} rival={@rival.riders}/>
    <ul class="legend">
      <li class="ours">"Your rules"</li>
      <li class="rival">{@rival.plan.name}</li>
      <li class="limit">"The curb's {curb.spaces} spaces"</li>
    </ul>
  </section>
  <PlanTable trials={[@ours] + @others}/>
}

view Differences(ours: Trial, rival: Trial) {
  <dl class="differences">
    for metric in Metric.all {
      (trend, words) = metric.compare(ours.outcome, rival.outcome)
      <div>
        <dt>{metric.label}</dt>
        <dd class="amount">{metric.shown(ours.outcome)}</dd>
        <dd class="gap toned trend-{trend.name}">{words}</dd>
      </div>
    }
  </dl>
}

view Overlay(title: Str, ours: Crowd, rival: Crowd, limit: Int? = none) {
  live top = max(max(ours.peak, rival.peak), 10) + 1

  <figure>
    <figcaption>
      <strong>{title}</strong>
      " Peak of {ours.peak}, against {rival.peak}"
    </figcaption>
    <svg
      viewBox="0 {-@top} {clock.closing / clock.tick} {@top}"
      preserveAspectRatio="none"
      role="img"
      aria-label={title}
    >
      <path class="rival" d={charts.steps_path(rival.by_step)}/>
      <path class="ours" d={charts.steps_path(ours.by_step)}/>
      if limit is some(level) { <path class="limit" d="M0 {-level} H{ours.by_step.size}"/> }
    </svg>
    <HourAxis/>
  </figure>
}
