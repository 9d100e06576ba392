// The towns that several files of tests use.
import server/scenarios { write_file }
import ../main { write_counts, write_junctions, write_streets }

const linden_park = embed "../../examples/linden-park/"

const linden_park_counted = embed "../../examples/linden-park-counted/"

pub fn write_linden_park() {
  for (name, text) in linden_park { write_file("town/{name}", text) }
}

pub fn write_linden_park_counted() {
  for (name, text) in linden_park_counted { write_file("town/{name}", text) }
}

pub const two_lights_junctions = "West,0\nLights,60\nMiddle,0\nCross,60\nEast,0\n"

pub const two_lights_streets = """
  High Road,West,Lights,main,200,20,0,no
  High Road,Lights,Middle,main,200,20,0,no
  High Road,Middle,Cross,main,200,20,0,no
  High Road,Cross,East,main,200,20,0,no
  Elm Street,West,Middle,residential,300,30,20,no

  """

pub const two_lights_counts = "West,Middle,500\nMiddle,West,300\nWest,East,80\nEast,West,40\n"

// Elm Street passes the first of two slow junctions, and Oak Street passes both.
pub fn write_two_lights() {
  write_junctions(two_lights_junctions)
  write_streets(two_lights_streets + "Oak Street,West,East,residential,900,180,30,no\n")
  write_counts(two_lights_counts)
}

pub const two_lights_today = """
  TODAY: 4 shortcuts between the neighborhood's 3 entrances, taken by 920 vehicles a day

    From    To      Shortcut  Main road  Saves  Vehicles  Through
    West    Middle      30 s      100 s   70 s       500  Elm Street
    Middle  West        30 s      100 s   70 s       300  Elm Street
    West    East       130 s      200 s   70 s        80  Elm Street
    East    West       130 s      200 s   70 s        40  Elm Street

  """

const market_junctions = """
  Market Cross,60
  Mill Lights,10
  High/Ash,0
  Station/Ash,0
  West/Elm,0
  South/Elm,0
  Mill/Yew,0
  Quay/Yew,0
  Quay/Dock,0
  Dock End,0

  """

const market_streets = """
  High Road,High/Ash,Market Cross,main,200,15,0,no
  Station Road,Market Cross,Station/Ash,main,200,15,0,no
  West Road,West/Elm,Market Cross,main,240,20,0,no
  Mill Road,Market Cross,Mill Lights,main,400,30,0,no
  Mill Road,Mill Lights,Mill/Yew,main,180,15,0,no
  Quay Road,Mill Lights,Quay/Yew,main,180,15,0,no
  Quay Road,Quay/Yew,Quay/Dock,main,120,10,0,no
  South Road,Market Cross,South/Elm,main,240,20,0,no
  Ash Street,High/Ash,Station/Ash,residential,260,30,20,no
  Elm Street,West/Elm,South/Elm,residential,420,70,30,no
  Yew Lane,Mill/Yew,Quay/Yew,residential,250,35,12,no
  Dock Close,Quay/Dock,Dock End,residential,80,15,6,no

  """

// Ash Street saves 60 s, Elm Street 30 s and Yew Lane 5 s.
pub fn write_market() {
  write_junctions(market_junctions)
  write_streets(market_streets)
}

// Buses 1 and 2 take High, and Bus 3 takes Elm. Buses 2 and 3 have the same note.
pub fn write_buses(first_note: Str, other_notes: Str) {
  write_junctions("A,0\nB,0\n")
  write_streets("""
    High,A,B,main,500,100,0,no
    Elm,A,B,residential,200,40,10,no
    """)
  write_file(
    "town/routes.csv",
    """
      name,one_way,junctions,notes
      Bus 1,no,A > B via High,{first_note}
      Bus 2,no,A > B via High,{other_notes}
      Bus 3,no,A > B via Elm,{other_notes}

      """,
  )
}
