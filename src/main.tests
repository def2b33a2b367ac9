// These tests run the real main on a simulated machine.
import server/scenarios { CommandResult, run_command, write_file }
import ./mill { status, with_mill }

with scenarios

test "status lists each panel's machine" {
  with_mill(() => {
    expect status() == "aran: front on m1\naran: back on m2\naran: sleeves on m3\n"
  })
}

test "a factory.json that's missing or wrong is refused" {
  with_mill(() => {
    expect run_command("status nowhere") == CommandResult {
      exit_code: 2,
      stderr: "sweater: nowhere/factory.json: no such file or folder\n",
    }

    write_file("mill/factory.json", `{"styles": [], "stiles": []}`)
    outcome = run_command("status mill")
    expect outcome.exit_code == 2 and outcome.stderr.contains("stiles")
  })
}
