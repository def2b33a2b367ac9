// These tests run the real main on a simulated machine.
import server/scenarios { CommandResult, run_command, write_file }
import ./mill { status, with_mill }

with scenarios

test "status says where each machine is" {
  with_mill(() => {
    write_file("mill/machines/m1/log", "started aran 4\n")
    write_file("mill/machines/m2/log", "started aran 2\nfinished aran 2\n")
    expect status().lines() == [
      "aran: front on m1: knitting garment 4",
      "aran: back on m2: ready for garment 3",
      "aran: sleeves on m3: position unknown, since its log can't be read (no such file or folder)",
    ]
  })
}

test "a factory.json that's missing or wrong is refused" {
  with_mill(() => {
    expect run_command("status nowhere") == CommandResult {
      exit_code: 2,
      stderr: "sweater: nowhere/factory.json: no such file or folder\n",
    }

    write_file("mill/factory.json", `{"styles": [], "stiles": []}`)
    outcome = run_command("status mill")
    expect outcome.exit_code == 2 and outcome.stderr.contains("stiles")
  })
}
