// Files that are refused, with exit code 2 and the reason.
import server/scenarios { run_command, write_file }
import ../main {
  elm_junctions, elm_streets, one_barrier, refusal, two_barriers, with_tool, write_counts,
  write_junctions, write_routes, write_streets,
}
import ../samples { high_road, high_road_junctions, junction_header, route_header, street_header }
import ./towns { two_lights_counts, write_buses, write_two_lights }

test "missing or mistaken input exits with 2" with scenarios {
  with_tool(() => {
    expect run_command("city --barriers 2 --max-detour 900")
      == refusal(`"city/junctions.csv": no such file or folder`)
    write_junctions(elm_junctions + "West,1\n")
    expect run_command(two_barriers) == refusal(`junctions.csv: "West" is listed twice, on line 6`)
  })
}

test "a missing list of routes isn't taken for an empty one" with scenarios {
  with_tool(() => {
    write_file("city/junctions.csv", junction_header + elm_junctions)
    write_file("city/streets.csv", street_header + elm_streets)
    expect run_command("city --barriers 2 --max-detour 900")
      == refusal(`"city/routes.csv": no such file or folder`)
    write_file("city/routes.csv", "Bus 1,no,West > Green\n")
    expect run_command("city --barriers 2 --max-detour 900")
      == refusal("routes.csv: the first line has no column called name")
  })
}

// The bus takes Elm Street, but its route also reads as the three blocks of Oak Street.
test "a junction with \">\" in its name is refused" with scenarios {
  with_tool(() => {
    write_junctions(high_road_junctions + "North,0\nSouth,0\nNorth > South,0\n")
    write_streets(
      high_road + """
        Elm Street,West,North > South,residential,130,20,10,no
        Elm Street,North > South,East,residential,150,20,10,no
        Oak Street,West,North,residential,100,40,5,no
        Oak Street,North,South,residential,100,40,5,no
        Oak Street,South,East,residential,100,40,5,no
        """
    )
    write_routes("Bus 9,no,West > North > South > East\n")
    expect run_command("town --barriers 1 --max-detour 900 --schemes 1") == refusal(
      `junctions.csv: "North > South" can't hold ">", which separates a route's steps, on line 7`
    )
  })
}

test "a street with \">\" in its name is refused, even if no route uses it" with scenarios {
  with_tool(() => {
    write_junctions(high_road_junctions)
    write_streets(high_road + "Elm>Oak Link,West,East,residential,260,40,10,no")
    expect run_command("town --barriers 1 --max-detour 900 --schemes 1") == refusal(
      `streets.csv: "Elm>Oak Link" can't hold ">", which separates a route's steps, on line 4`
    )
  })
}

test "ditto marks, which would hide a bus route or a count, are refused" with scenarios {
  reason = "a quoted cell runs over a line's end, where it could hide a row"
  command = "town --barriers 1 --max-detour 1000 --schemes 1"
  with_tool(() => {
    write_buses("hourly", `"`)
    expect run_command(command) == refusal("routes.csv: {reason}, on line 3")

    write_buses("hourly", "")
    write_file("town/counts.csv", "from,to,vehicles,notes\nB,A,50,\"\nA,B,900,\"\n")
    expect run_command(command) == refusal("counts.csv: {reason}, on line 2")
  })
}

test "a quote that's never closed is refused, and doesn't hide the next route" with scenarios {
  with_tool(() => {
    write_junctions(high_road_junctions)
    write_streets(high_road + "Elm Street,West,East,residential,260,40,10,no\n")
    write_file(
      "town/routes.csv",
      """
        name,one_way,junctions,notes
        Bus 1,no,West > Lights,"hourly
        Bus 2,no,West > East,daily

        """,
    )
    expect run_command("town --barriers 1 --max-detour 1000 --schemes 1")
      == refusal("routes.csv: a quote isn't closed, on line 2")
  })
}

test "a network that can't be planned for is refused, with the reason" with scenarios {
  (rows, reason) = each(
    (elm_streets.replace("residential", "main"), "no residential street meets a main road"),
    (
      elm_streets.replace("200,20,0,no", "200,20,0,yes"),
      "the main roads don't lead from East to West, so a shortcut has nothing to be compared with",
    ),
    (
      elm_streets + "\nStub,Green,Yard,residential,9,9,1,yes",
      "Stub (Green - Yard) can't be driven to and from, even with no barriers",
    ),
  )
  with_tool(() => {
    write_junctions(elm_junctions + "Yard,0\n")
    write_streets(rows)
    expect run_command(two_barriers) == refusal(reason)
  })
}

test "a count to a junction that isn't an entrance is refused" with scenarios {
  with_tool(() => {
    write_two_lights()
    write_counts(two_lights_counts + "West,Lights,25\n")
    expect run_command(one_barrier) == refusal(
      `counts.csv: "Lights" isn't an entrance, where a residential street meets a main road, on line 6`
    )
  })
}

test "counts that are empty, or aren't text, aren't taken as absent" with scenarios {
  with_tool(() => {
    write_file("town/counts.csv", "")
    expect run_command(two_barriers)
      == refusal("counts.csv: the first line has no column called from")
    write_file("town/counts.csv", [u8(0xff)])
    expect run_command(two_barriers) == refusal(`"town/counts.csv": it isn't UTF-8 text`)
  })
}

// Changes one byte of a valid file, or cuts the file short there.
test "damaged input is either planned for or refused" (file: u8, position: u16, new_byte: u8?)
    with scenarios {
  (name, text) = [
    ("junctions", junction_header + elm_junctions),
    ("streets", street_header + elm_streets),
    ("routes", route_header + "Bus,yes,West > Green via Elm Street > East\n"),
  ][file % 3]
  var damaged = copy text.bytes
  index = Int(position) % damaged.size
  if new_byte is some(byte) { damaged[index] = byte } else { damaged.truncate(index) }
  with_tool(() => {
    write_file("town/{name}.csv", damaged)
    result = run_command(two_barriers)
    expect (result.exit_code == 0 and result.stdout.starts_with("TODAY"))
      or (result.exit_code == 2
        and result.stdout == ""
        and result.stderr.starts_with("shortcuts: "))
  })
}
