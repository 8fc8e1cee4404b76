// Whole runs with a delay that makes nobody miss a trip.
import server/scenarios { CommandResult, run_command }
import ../main { small_plan, with_tool }

with scenarios

test "a delay that holds nobody up gets a warning, and the same report" {
  with_tool(() => {
    on_time = run_command("plan --from 2027-01-01")
    stderr = "headcount: warning: nobody is booked on the delayed flight of Sun 2027-01-03 09:30\n"
    expect run_command(
      "- --from 2027-01-01",
      input: "{small_plan}\ndelay 2027-01-03 early: until 19:00",
    ) == CommandResult { ..on_time, stderr }
  })
}
