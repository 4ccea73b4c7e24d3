// Generated workplaces, in which everyone has to be sent just what the model says.
import server/scenarios
import ../model { Who }
import ./draws { Few, Recipients }
import ./trial { Ahead, run_trial, Sketch, Step }

with scenarios

test "everyone is sent just what the model says, and when" (
  anns: Sketch,
  bos: Sketch,
  steps: [Step; 30],
) {
  run_trial(anns, bos, steps)
}

test "many changes in the same few minutes point to each other as the model says" (
  anns: Sketch,
  bos: Sketch,
  changes: [(Few, Few?); 8],
  steps: [Step; 4],
) {
  crowd = changes.map(((later, extra_length)) => Step.change(:both, 3 * later, extra_length))
  run_trial(anns, bos, crowd[..4] + [Step.got(:ann)] + steps + crowd[4..] + [Step.withdraw(0)])
}

test "emergencies that are confirmed out of order go as the model says" (
  anns: Sketch,
  bos: Sketch,
  rounds: [(Recipients, Step, Who); 3],
) {
  steps = rounds.flat_map(((recipients, step, who)) => {
    [Step.emergency(:both), :emergency(recipients), :got_last(who), step]
  })

  run_trial(anns, bos, steps + [Step.restart])
}

// A version is published, something else happens, and then someone confirms or looks at their plan.
data Edition { ahead: Ahead, extra_length: Few, step: Step, who: Who, confirms: Bool }

test "a change that's replaced again and again, and then withdrawn, goes as the model says" (
  anns: Sketch,
  bos: Sketch,
  editions: [Edition; 5],
) {
  var steps = List<Step>()
  for index, Edition { ahead, extra_length, step, who, confirms } in editions {
    steps.push(match index {
      0 => :change(:both, ahead, extra_length)
      4 => :withdraw(0)
      else => :replace(0, ahead, extra_length)
    })

    steps += [step, if confirms { :got(who) } else { :show(who) }]
  }

  run_trial(anns, bos, steps)
}

// Something happens, and then Ann ends a task, confirms what she has been sent or looks at her
// plan.
data Beat { step: Step, response: Response }

type Response = done | got | show

test "a backlog for someone who asks for one at a time goes as the model says" (
  anns: Sketch,
  bos: Sketch,
  changes: [(Few, Few); 4],
  beats: [Beat; 6],
) {
  var steps = changes.map(((later, extra_length)) => Step.change(:both, 8 + later, extra_length))
  steps.push(:done(:ann))
  for Beat { step, response } in beats {
    steps.push(step)
    steps.push(match response {
      :done => :done(:ann)
      :got => :got(:ann)
      :show => :show(:ann)
    })
  }

  run_trial(Sketch { ..anns, is_singly: true }, bos, steps)
}
