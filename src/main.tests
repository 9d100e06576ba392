// The tests in command/ run the real main on a simulated machine, and are in a file for each rule
// or option. This is what they share.
import server/scenarios { CommandResult, write_file }
import ./samples {
  count_header, high_road, high_road_junctions, junction_header, route_header, street_header,
}

pub const one_barrier = "town --barriers 1 --max-detour 1500 --schemes 1"

pub const two_barriers = "town --barriers 2 --max-detour 900"

// The town that every test starts with. Elm Street takes 40 s from West through Green to East.
pub const elm_junctions = high_road_junctions + "Green,0\n"

pub const elm_streets = high_road + """
  Elm Street,West,Green,residential,100,15,10,no
  Elm Street,Green,East,residential,160,25,4,no
  """

pub fn with_tool(scene: fn()) {
  (junctions_csv, streets_csv) = (junction_header + elm_junctions, street_header + elm_streets)
  files = [
    ("town/junctions.csv", junctions_csv.bytes),
    ("town/streets.csv", streets_csv.bytes),
    ("town/routes.csv", route_header.bytes),
  ]
  scenarios.run(main, autostart: false, files: files, scene)
}

pub fn write_junctions(rows: Str) { write_file("town/junctions.csv", junction_header + rows) }

pub fn write_streets(rows: Str) { write_file("town/streets.csv", street_header + rows) }

pub fn write_routes(rows: Str) { write_file("town/routes.csv", route_header + rows) }

pub fn write_counts(rows: Str) { write_file("town/counts.csv", count_header + rows) }

pub fn refusal(message: Str) -> CommandResult {
  CommandResult { exit_code: 2, stderr: "shortcuts: {message}\n" }
}
