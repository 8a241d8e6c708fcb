// Calls that arrive together.
import tasks
import server/scenarios { Call }

// Sends these calls at once, in many orders. After each run, `check` is told which were accepted.
pub fn race(calls: [Call], check: fn([Bool])) {
  simulate(only: [], () => {
    check(tasks.map_index(calls.size, i => calls[i].send().status() == 200))
  })
}
