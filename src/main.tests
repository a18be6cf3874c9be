// Tests of the command line itself. The command's other tests are in command/, by subject.
import server/scenarios { run_command }
import ./command/machine { close_example, failure, saved_text, with_example }
import ./helpers { example }

test "a missing file or date exits with 2" with scenarios {
  with_example(() => {
    expect run_command("{each("review", "settle")} x --on 2026-01-01")
      == failure(2, "\"x\": no such file or folder")
    expect run_command("review fleet.json").exit_code == 2
    expect run_command("review fleet.json --on 2026-02-30").exit_code == 2
  })
}

test "a closing with no file, car or date exits with 2" with scenarios {
  with_example(() => {
    expect run_command("close x --car TX-103 --on 2026-01-01{each("", " --preview")}")
      == failure(2, "\"x\": no such file or folder")
    expect run_command("close fleet.json --on 2026-01-01").exit_code == 2
    expect run_command("close fleet.json --car TX-103").exit_code == 2
  })
}

test "an option that's given twice is named, and nothing changes" with scenarios {
  two_cars = "close --car TX-101 --car TX-102 --on 2026-01-01 --ended 2026-01-01"
  (command, option) = each(
    (two_cars, "--car"),
    ("{two_cars} --preview", "--car"),
    ("close --car TX-103 --car TX-103 --on 2026-01-01 --ended 2026-01-01", "--car"),
    ("close --car TX-103 --on 2026-01-01 --ended 2025-06-01 --ended 2026-01-01", "--ended"),
    ("close --car TX-103 --on 2026-01-01 --ended 2026-01-01 --on 2026-01-01", "--on"),
    ("settle --on 2026-01-01 --on 2026-11-01", "--on"),
    ("review --on=2026-01-01 --on 2026-01-01", "--on"),
  )
  with_example(() => {
    expect run_command("{command} fleet.json")
      == failure(2, "{option} was given twice (see --help)")
    expect saved_text() == example
  })
}

test "a hold or a flag may be given twice" with scenarios {
  (command, repeated) = each(
    ("review fleet.json --on 2026-01-01", "--hold TX-103"),
    ("review fleet.json --on 2026-01-01", "--json"),
    (close_example, "--preview"),
    ("{close_example} --preview", "--json"),
  )
  with_example(() => {
    once = run_command("{command} {repeated}")
    expect once.exit_code == 0 and run_command("{command} {repeated} {repeated}") == once
    expect saved_text() == example
  })
}
