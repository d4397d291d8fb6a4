// The sets of rules that the manager has kept, which last from one visit to the next.
import json { Json }
import storage
import ./comparison { Plan, presets }
import ./rules { Rules }

data Kept { plans: List<Plan> = [], last_number: Int = 0 }
Kept is Json

live kept = storage.slot("kept-plans", Kept {})

pub live all = @kept.value.plans + presets

pub fn keep(rules: Rules) {
  @kept.change(it => {
    if it.plans.any(plan => plan.rules == rules) { return }
    it.last_number += 1
    it.plans.push(Plan { name: "Plan {it.last_number}", rules })
  })
}

pub fn is_kept(name: Str) -> Bool { @kept.value.plans.any(plan => plan.name == name) }

pub fn remove(name: Str) {
  @kept.change(it => it.plans.retain(plan => plan.name != name))
}
