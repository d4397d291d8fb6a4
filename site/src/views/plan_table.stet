// Every plan's figures, to sort and to choose from.
import fields
import icons { Icon }
import extra/data_table { column }
import ../comparison { Plan, Trial }
import ../console
import ../metrics { Metric, Outcome }
import ../plans

pub data PlanRow { position: Int, name: Text, outcome: Outcome }
pub PlanRow is fields.Fields

pub view PlanTable(trials: List<Trial>) {
  live rows = List.filled_by(trials.size, position => PlanRow {
    position,
    name: trials[position].plan.name,
    outcome: trials[position].outcome,
  })

  live columns = [column("name", "Plan", width: 290)]
    + Metric.all.map(metric => column("outcome.{metric.name}", metric.label))
    + [data_table.actions_column("Actions", width: 120)]
  live table = data_table.table(@rows, row => row.name, @columns, is_paged: false)

  <section class="panel padded full-width">
    <div class="row">
      <h2>"All the plans"</h2>
      <small class="muted">
        "The best in each column is green. Change a rule, and you can keep yours here."
      </small>
      <button
        class="primary end"
        disabled={plans.all.any(plan => plan.rules == console.rules)}
        on.click={plans.keep(console.rules)}
      >
        "Keep my rules as a plan"
      </button>
    </div>
    <data_table.Table table={@table} label="Plans" style.max-height="80vh">
      view cell(row, field) {
        plan = trials.get(row.position)?.plan else return
        if Metric.from_name(field.strip_prefix("outcome.") else "") is some(metric) {
          <Amount
            metric={metric}
            amount={metric.of(row.outcome)}
            all={trials.filter_map(trial => metric.of(trial.outcome))}
          />
        } else if field == "name" {
          <strong class="name">{plan.name}</strong>
          <small class="muted changes">{comparison.describe(plan.rules)}</small>
        } else {
          <Actions plan={plan}/>
        }
      }
    </data_table.Table>
  </section>
}

view Amount(metric: Metric, amount: Int?, all: List<Int>) {
  live best = if metric.more_is_better { all.max() } else { all.min() }

  <span class="score" class.best={amount == @best}>
    {metric.write(amount)}
    <span class="bar" style.width="{100 * (amount else 0) / max(all.max() else 1, 1)}%"></span>
  </span>
}

view Actions(plan: Plan) {
  if plan.rules != console.rules {
    <button class="small" aria-label="Use {plan.name}" on.click={console.set_rules(plan.rules)}>
      "Use"
    </button>
  }
  if plans.is_kept(plan.name) {
    <button
      class="small ghost icon"
      aria-label="Remove {plan.name}"
      on.click={plans.remove(plan.name)}
    >
      <Icon name={icons.x}/>
    </button>
  }
}
