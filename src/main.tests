// These tests run the real main on a simulated machine.
import server/scenarios { CommandResult, run_command, write_file }
import ./samples

fn with_tool(scene: fn()) {
  scenarios.run(main, autostart: false, files: [("job.json", samples.aluminium_json)], scene)
}

test "the report begins with the job" with scenarios {
  with_tool(() => {
    expect run_command("job.json").stdout.starts_with("""
      HSK-A63 24k spindle, 16 mm end mill, Al 7075
      16 mm cutter, 3 teeth, down milling 8 mm wide, 0.15 mm per tooth
      """)
  })
}

test "a direction with no mode is pointed out" with scenarios {
  with_tool(() => {
    write_file("job.json", samples.aluminium_json.replace(`"y"`, `"x"`))
    expect run_command("job.json").stdout.contains("No mode is given along y")
  })
}

test "a job that's missing or wrong exits with 2" with scenarios {
  with_tool(() => {
    expect run_command("x")
      == CommandResult { exit_code: 2, stderr: "chatter-map: \"x\": no such file or folder\n" }

    write_file("job.json", samples.aluminium_json.replace(`"teeth": 3`, `"teeth": 0`))
    expect run_command("job.json") == CommandResult {
      exit_code: 2,
      stderr: "chatter-map: job.json: \"cutter.teeth\": must be 1 to 1000\n",
    }
  })
}
