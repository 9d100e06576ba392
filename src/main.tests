// These tests run the real main on a simulated machine.
import server/scenarios { CommandResult, run_command, write_file }

const junctions = "name,delay_seconds\nWest,0\nLights,60\nEast,0\nGreen,0\n"

const streets = """
  street,from,to,kind,meters,seconds,homes,one_way
  High Road,West,Lights,main,200,20,0,no
  High Road,Lights,East,main,200,20,0,no
  Elm Street,West,Green,residential,100,15,10,no
  Elm Street,Green,East,residential,160,25,4,no
  """

const no_routes = "name,one_way,junctions\n"

fn with_tool(scene: fn()) {
  files = [
    ("town/junctions.csv", junctions.bytes),
    ("town/streets.csv", streets.bytes),
    ("town/routes.csv", no_routes.bytes),
  ]
  scenarios.run(main, autostart: false, files: files, scene)
}

fn refusal(message: Str) -> CommandResult {
  CommandResult { exit_code: 2, stderr: "shortcuts: {message}\n" }
}

test "lists today's shortcuts" with scenarios {
  with_tool(() => {
    stdout = """
      TODAY: 2 shortcuts between the neighborhood's 2 entrances

        From  To    Shortcut  Main road  Saves  Through
        West  East      40 s      100 s   60 s  Elm Street
        East  West      40 s      100 s   60 s  Elm Street

      """
    expect run_command("town") == CommandResult { stdout }
  })
}

test "missing or mistaken input exits with 2" with scenarios {
  with_tool(() => {
    expect run_command("city") == refusal(`"city/junctions.csv": no such file or folder`)
    write_file("town/junctions.csv", junctions + "West,1\n")
    expect run_command("town") == refusal(`junctions.csv: "West" is listed twice, on line 6`)
  })
}

test "a missing list of routes isn't taken for an empty one" with scenarios {
  with_tool(() => {
    write_file("city/junctions.csv", junctions)
    write_file("city/streets.csv", streets)
    expect run_command("city") == refusal(`"city/routes.csv": no such file or folder`)
    write_file("city/routes.csv", "Bus 1,no,West > Green\n")
    expect run_command("city") == refusal("routes.csv: the first line has no column called name")
  })
}
