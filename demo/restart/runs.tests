// Runs the whole example as processes on a simulated machine.

import sim
import server/scenarios { check_concurrent, run_command, start_command }
import ./main as example

// By this file operation, a run has taken its lock and hasn't finished.
const operation_after_locking = 20

fn on_a_machine(scene: fn()) { scenarios.run(() => example.main(), autostart: false, scene) }

test "wherever two runs overlap, they act as if they had taken turns" with scenarios {
  on_a_machine(() => {
    is_first_run = each(true, false)
    if not is_first_run { expect run_command("").exit_code == 0 }
    check_concurrent("", "")
  })
}

test "a run waits for another as long as that lives, and goes on once it's killed" with scenarios {
  on_a_machine(() => {
    first = start_command("")
    (_, exit_code) = sim.pause_at_file_operation(
      operation_after_locking,
      1h,
      () => first.wait_for_exit(1h),
      _ => {
        second = start_command("")
        expect second.wait_for_exit(1m) is none and second.stdout() == ""
        first.signal(:kill)
        second.wait_for_exit(10s)
      },
    )

    expect exit_code is some(0)
  })
}
