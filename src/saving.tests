// Runs the command with outputs that clash, or that can't be saved.
import server/scenarios { CommandResult, read_file, run_command, write_file }
import ./main { quick_job, with_job }

test "an output never replaces the job" with scenarios {
  with_job(quick_job(), () => {
    before = read_file("job.json")
    expect run_command("job.json {each("--csv", "--svg")} ./job.json")
      == CommandResult { exit_code: 2, stderr: "chatter-map: ./job.json would overwrite the job\n" }
    expect read_file("job.json") == before
  })
}

test "the picture never replaces the CSV" with scenarios {
  with_job(quick_job(), () => {
    expect run_command("job.json --tolerance 0 --csv map --svg ./map")
      == CommandResult { exit_code: 2, stderr: "chatter-map: ./map would overwrite the CSV\n" }
    expect read_file("map")?.starts_with("rpm,") == true
  })
}

test "a picture isn't lost to a command that names it twice, and is refused" with scenarios {
  with_job(quick_job(), () => {
    write_file("map.svg", "<svg/>")
    expect run_command("job.json --tolerance 0 --csv map.svg --svg map.svg").exit_code == 2
    expect read_file("map.svg") == "<svg/>"
  })
}

test "outputs are refused just if they clash, and then no file that was there changes"
    with scenarios {
  set_time_limit(120s)
  names = ["job.json", "old", "other", "new"]
  (csv, svg) = (each(names), each(names))
  with_job(quick_job(), () => {
    write_file("old", "kept")
    write_file("other", "kept too")
    before = names[..3].map(name => read_file(name))
    exit_code = run_command("job.json --tolerance 0 --csv {csv} --svg ./{svg}").exit_code
    if csv == svg or [csv, svg].has("job.json") {
      expect exit_code == 2 and names[..3].map(name => read_file(name)) == before
    } else {
      expect exit_code == 0
    }
  })
}

test "an output that can't be saved exits with 3" with scenarios {
  with_job(quick_job(), () => {
    expect run_command("job.json {each("--csv", "--svg")} nowhere/map").exit_code == 3
  })
}
