// Runs the server beside the plain model in src/model.tests, through nights of random steps.
import keys
import random
import server/scenarios
import ../main { add_member, test_keys, with_staff }
import ../model { Model, Step }
import ./helpers { add_team }

with scenarios
with Keys, keys.KeyChecks = test_keys()

// Takes random steps on the server and in the model, and compares the two after each. Returns the
// kinds of step that were allowed, and the codes of the refusals.
fn run_night(seed: Int, length: Size) -> (Set<Step>, Set<Text>) {
  steps = Step.all.flat_map(step => List.filled(step.weight, step))
  var rng = random.new(seed), expected = Model.new(), allowed = Set<Step>()
  with_staff((dora, cora) => {
    members = [
      model.Member { id: 2, client: dora },
      model.Member { id: 3, client: cora },
      model.Member { id: 4, client: add_member("Curdin", "coordinator") },
    ]
    for id in model.team_ids { expect add_team(cora, "Team {id}").int_at("id") == id }
    var taken = 0
    while taken < length {
      step = steps[rng.below(steps.size)]
      by = members[if step.is_for_coordinators { 1 + rng.below(2) } else { rng.below(3) }]
      match expected.take_step(by, step, edit rng) {
        :done => allowed.add(step)
        :refused => {}
        :skipped => continue
      }

      taken += 1
      expected.compare(dora, edit rng)
    }

    expected.compare_whole_logs(dora)
    expected.compare_corrections(dora)
  })

  (allowed, expected.refusals_seen)
}

test "the server agrees with the model through three long nights" {
  set_time_limit(5m)
  var refusals = Set<Text>()
  for seed in 1..=3 {
    (allowed, refused) = run_night(seed, 460)
    expect Step.all.filter(step => not allowed.has(step)) == []
    refusals.add_all(refused)
  }

  for code in [
    "same_caller", "is_matched", "not_involved", "closed", "person_missing", "team_is_out",
    "task_unanswered", "another_caller", "unchanged", "already_back", "already_answered", "400",
    "403",
  ] {
    expect refusals.has(code)
  }
}

// Each night has other calls, and so other suggestions.
test "the server agrees with the model through a short night" (seed: u32) {
  set_time_limit(2m)
  _ = run_night(seed, 24)
}
