const two_junctions = "name,delay_seconds\nA,0\nB,30\n"
const street_header = "street,from,to,kind,meters,seconds,homes,one_way\n"

fn complaint(junctions: Str, street_rows: Str) -> Text {
  _ = read_network(junctions, street_header + street_rows) catch bad { return bad.message }
  "accepted"
}

test "reads a spreadsheet's export, with its columns in any order" {
  network = read_network(
    "\u{feff}delay_seconds,name,notes\r\n0, A ,\r\n30,B,lights\r\n",
    street_header + "\"Elm, North\", B, A, residential, 120, 15, 8, yes\n",
  )

  expect network.junctions == [Junction { name: "A", delay: 0 }, Junction { name: "B", delay: 30 }]
  expect network.blocks == [
    Block {
      street: "Elm, North",
      from: 1,
      to: 0,
      kind: :residential,
      meters: 120,
      seconds: 15,
      homes: 8,
      flow: :forward,
    },
  ]
}

test "a mistake is reported with its file and line" {
  expect complaint(two_junctions + "A,5\n", "") == `junctions.csv: "A" is listed twice, on line 4`
  expect complaint(two_junctions, "Elm,A,C,main,1,1,0,no\n")
    == `streets.csv: "C" isn't in junctions.csv, on line 2`
  expect complaint(two_junctions + ",5\n", "") == "junctions.csv: name: can't be blank, on line 4"
  expect complaint(two_junctions + "C\u{1b},5\n", "")
    == "junctions.csv: name: can't hold a control character, on line 4"
  expect complaint(two_junctions, "Elm,A,B,main,0,1,0,no\n")
    == "streets.csv: meters: must be at least 1, on line 2"
  expect complaint(two_junctions, "Elm,A,B,main,1,1,-1,no\n")
    == "streets.csv: homes: must be from 0 to 4294967295, on line 2"
  expect complaint(two_junctions, "Elm,A,B,lane,1,1,0,no\n")
    == "streets.csv: kind: must be one of the allowed values (main, residential), on line 2"
  expect complaint(two_junctions, "Elm,A,B\n")
    == "streets.csv: a row has a different number of cells than the header, on line 2"
}

test "a file needs its header" {
  expect complaint("A,0\n", "") == "junctions.csv: the first line has no column called name"
}

test "a block can't be listed twice, but each side of a divided road is a block" {
  twice = "streets.csv: a block is listed twice, or needs a name of its own, on line 3"
  expect complaint(two_junctions, "Elm,A,B,main,1,1,0,no\nElm,B,A,main,1,1,0,yes\n") == twice
  expect complaint(two_junctions, "Elm,A,B,main,1,1,0,yes\nElm,B,A,main,1,1,0,no\n") == twice
  expect complaint(two_junctions, "Elm,A,B,main,1,1,0,yes\nElm,B,A,main,1,1,0,yes\n") == "accepted"
  expect complaint(two_junctions, "Elm,A,B,main,1,1,0,no\nOak,A,B,main,1,1,0,no\n") == "accepted"
}
