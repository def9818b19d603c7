// These tests run the real main, with the real Python module, on a simulated machine.
import server/scenarios { CommandResult, run_command }

test "the rates come from the old module" with scenarios {
  scenarios.run(main, autostart: false, () => {
    expect run_command("rates") == CommandResult {
      stdout: """
        Grade  Free days  Grace days  KES a sack-day
        BP1            7          14  1.20 from age 0, 1.80 from age 30, 2.70 from age 60, 4.00 from age 90
        PF1            7          14  1.20 from age 0, 1.80 from age 30, 2.70 from age 60, 4.00 from age 90
        PD             7          14  1.00 from age 0, 1.50 from age 30, 2.25 from age 60, 3.40 from age 90
        D1             7          14  1.00 from age 0, 1.50 from age 30, 2.25 from age 60, 3.40 from age 90
        FNGS           7          14  0.80 from age 0, 1.25 from age 45, 2.00 from age 90
        BMF            7          14  0.80 from age 0, 1.25 from age 45, 2.00 from age 90

        """,
    }
  })
}
