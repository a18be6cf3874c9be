// Tests of saving the fleet while other commands run, the disk fails or the report is lost.
import server/scenarios {
  CommandResult, check_all_or_nothing, check_concurrent, main_host, run_command, start_command,
}
import ../helpers { example }
import ./machine {
  close_example, example_bill, example_report, failure, saved_text, settle_example, settled_report,
  with_example,
}

test "two commands at once act as if one ran after the other" with scenarios {
  other = each(settle_example, "review fleet.json --on 2026-01-01")
  with_example(() => check_concurrent(settle_example, other))
}

test "a closing and another command at once act as if one ran after the other" with scenarios {
  first = close_example.replace("TX-103", "TX-101")
  other = each(first, close_example.replace("TX-103", "TX-102"), settle_example)
  with_example(() => check_concurrent(first, other))
}

test "settlements with different holds at once act as if one ran after the other" with scenarios {
  other = each(settle_example, "{settle_example} --hold TX-101")
  with_example(() => check_concurrent("{settle_example} --hold TX-102", other))
}

test "whatever fails, all of a settlement is saved or none of it" with scenarios {
  with_example(() => check_all_or_nothing(settle_example))
}

test "whatever fails, all of a closing is saved or none of it" with scenarios {
  with_example(() => check_all_or_nothing(close_example))
}

test "a settlement whose last sync fails says that it may be in the file" with scenarios {
  with_example(() => {
    main_host().edit_disk(disk => disk.syncs_before_failure = 1)
    outcome = run_command(settle_example)
    expect outcome.exit_code == 2 and outcome.stdout == "" and saved_text() != example
    expect outcome.stderr
      == "mileage: the save failed, but the rewrites may be in the fleet's file, "
        + "so check it: \"fleet.json\": the system reported an error\n"
  })
}

test "wherever the disk fails, what's in the file is reported or warned of" with scenarios {
  (command, report, records) = each(
    (settle_example, example_report, "the rewrites"),
    (close_example, example_bill, "the closing"),
  )
  with_example(() => {
    changes_that_work = each(0..12)
    main_host().edit_disk(disk => disk.failing_changes = [disk.changes_tried + changes_that_work])
    outcome = run_command(command)
    is_saved = saved_text() != example
    if outcome.exit_code == 0 {
      expect is_saved and outcome.stdout == report
    } else {
      expect outcome.exit_code == 2 and outcome.stdout == ""
      expect not is_saved or outcome.stderr.contains("{records} may be in the fleet's file")
    }
  })
}

test "a lost report exits with 3, and the settlement stands" with scenarios {
  with_example(() => {
    process = start_command(settle_example)
    process.close_output()
    expect process.wait_for_exit(1m) == 3
    expect run_command(settle_example) == CommandResult { stdout: settled_report }
  })
}

test "a lost bill exits with 3, and the closing stands" with scenarios {
  with_example(() => {
    process = start_command(close_example)
    process.close_output()
    expect process.wait_for_exit(1m) == 3
    expect run_command(close_example) == failure(1, "car TX-103: it has no open contract")
  })
}

test "a lost report says what's in the file, if the command saves anything" with scenarios {
  (command, note) = each(
    ("review fleet.json --on 2026-01-01", ""),
    ("{close_example} --preview", ""),
    (settle_example, ", but the rewrites are in the fleet's file"),
    (close_example, ", but the closing is in the fleet's file"),
  )
  with_example(() => {
    process = start_command(command)
    process.close_output()
    expect process.wait_for_exit(1m) == 3
    expect process.stderr()
      == "mileage: the report is incomplete{note}: \"standard output\": it's closed\n"
  })
}
