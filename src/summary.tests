import ./plan { Trial }
import ./samples { entry, toy_field }

test "a set's line says so if any rotation was crowded, even one that lost" {
  field = toy_field([entry("a", :target(1), 0, 0)])
  made = plan.make(field, [0])
  line = "Mask 1, rotation 0°: 1 of 1 target, total priority 1, 0 alignment stars"
  expect headline(field, made, :in_set(1)).words == line

  lost = Trial { rotation: 90, verdict: :usable(plan.Score { total: 0, slits: 0, is_best: false }) }
  expect headline(field, Plan { ..made, trials: made.trials + [lost] }, :in_set(1)).words
    == "{line} (crowded)"
}
