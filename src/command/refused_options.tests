// Options that are refused, and the numbers that a refusal offers in their place.
import server/scenarios { CommandResult, run_command }
import ../main {
  elm_junctions, elm_streets, one_barrier, refusal, two_barriers, with_tool, write_counts,
  write_junctions, write_streets,
}
import ./towns { write_market, write_two_lights }

test "both limits have to be stated, and can't be negative" with scenarios {
  with_tool(() => {
    arguments = each(
      "--barriers 1",
      "--max-detour 1",
      "--barriers -1 --max-detour 1",
      "--barriers 2 --max-detour 900 --schemes 0",
    )
    result = run_command("town {arguments}")
    expect result.exit_code == 2 and result.stdout == ""
  })
}

test "a gain limit needs counts, and can't be negative" with scenarios {
  with_tool(() => {
    expect run_command("{one_barrier} --max-gain {each(0, 50)}")
      == refusal("--max-gain needs counts.csv, and the folder has none")
    write_two_lights()
    result = run_command("{one_barrier} --max-gain -1")
    expect result.exit_code == 2 and result.stdout == ""
  })
}

test "the minimum saving is a whole number from 1 to the largest detour limit" with scenarios {
  with_tool(() => {
    write_market()
    result = run_command(
      "town --barriers 1 --max-detour 900 --schemes 1 --min-saving {each("0", "-1", "1.5", "20s", "4294967296", "")}"
    )
    expect result.exit_code == 2 and result.stdout == "" and result.stderr.contains("--min-saving")
    expect run_command("{two_barriers} --min-saving 1").stdout
      .starts_with("TODAY: 8 shortcuts saving at least 1 s between")
    stdout =
      "TODAY: 0 shortcuts saving at least 4294967295 s between the neighborhood's 7 entrances\n"
    expect run_command("town --barriers 1 --max-detour 4294967295 --min-saving 4294967295")
      == CommandResult { stdout }
  })
}

test "a refusal of --min-saving or --schemes doesn't offer 0" with scenarios {
  option = each("--min-saving", "--schemes")
  (value, reason) = each(
    ("-1", "must be at least 1"),
    ("0", "must be at least 1"),
    ("4294967296", "must be at most 4294967295"),
  )
  with_tool(() => {
    expect run_command("{two_barriers} {option} {value}")
      == refusal("{option}: {reason} (see --help)")
  })
}

const number_names: List<Text> = [
  "--barriers", "--max-detour", "--max-gain", "--min-saving", "--schemes",
  "delay_seconds", "meters", "seconds", "homes", "vehicles",
]

// Runs the command with this value for one option, or for one column of numbers.
fn run_with(name: Str, value: Str) -> CommandResult {
  var numbers = Map<Text, Text>()
  for each in number_names {
    numbers[each] = if each == name { value } else { "7" }
  }

  cells = ["meters", "seconds", "homes"].map(column => numbers[column]).join(",")
  write_junctions(elm_junctions.replace("60", numbers["delay_seconds"]))
  write_streets(elm_streets.replace("100,15,10", cells))
  write_counts("West,East,{numbers["vehicles"]}\n")
  options = number_names.filter(each => each.starts_with("--"))
  run_command("town " + options.map(option => "{option} {numbers[option]}").join(" "))
}

test "every number that a refusal offers is accepted, for each option and column" with scenarios {
  (name, value) = (each(number_names), each("-1", "0", "4294967296"))
  with_tool(() => {
    result = run_with(name, value)
    if result.exit_code == 0 { return }
    expect result.exit_code == 2 and result.stderr.contains(name)

    words = result.stderr.cut_text(", on line").0.words().map(word => "{word.trim_chars(",")}")
    offered = words.filter(word => word.to_int() is not none)
    expect not offered.is_empty()
    for number in offered {
      expect (number, run_with(name, number).stderr) == (number, "")
    }
  })
}
