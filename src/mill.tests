// A small factory on a simulated disk, for the tests that run the real main.
import server/scenarios { run_command }
import ./main

const config = """
  \{"styles": [\{"name": "aran", "panels": [
    \{"name": "front", "machine": "m1", "file": "front.k"},
    \{"name": "back", "machine": "m2", "file": "back.k"},
    \{"name": "sleeves", "machine": "m3", "file": "sleeve.k"}
  ]}]}
  """

pub fn with_mill(scene: fn()) {
  scenarios.run(main.main, autostart: false, files: [("mill/factory.json", config)], scene)
}

pub fn status() -> Text {
  outcome = run_command("status mill")
  expect outcome.exit_code == 0 and outcome.stderr == ""
  outcome.stdout
}
