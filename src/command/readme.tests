// Runs the examples in README.md, so that they stay true.
import server/scenarios { CommandResult, run_command, write_file }
import ../helpers { example }
import ./machine { with_example }

const readme: Str = embed "../../README.md"

// What README.md shows below a command: the lines up to the next that isn't indented.
fn shown_output(lines: [Str]) -> Text {
  end = lines.find_where(line => not line.is_empty() and not line.starts_with("    "))
    else lines.size
  lines[..end].map(line => line.trim_prefix("    ")).join("\n").trim_end() + "\n"
}

test "README.md's examples print what it shows, in the order shown" with scenarios {
  with_example(() => {
    write_file("examples/fleet.json", example)
    for shown in readme.split_text("\n    $ ").list()[1..] {
      lines = shown.lines()
      match lines[0] {
        "stet build" => {}
        "cp examples/fleet.json tmp/fleet.json" => write_file("tmp/fleet.json", example)
        else => expect run_command(lines[0].trim_prefix("tmp/main "))
          == CommandResult { stdout: shown_output(lines[1..]) }
      }
    }
  })
}
