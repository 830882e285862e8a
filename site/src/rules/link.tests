import ./design { two_wells }

fn with_fountains(text: Str) -> Query { Query { walls: "gate", start: "kites", fountains: text } }

test "a link is spelled as the owner asked" {
  expect query_for(two_wells)
    == "walls=gate&start=kites&fountains=1.0.4.1_-1.0.-4.-1&name=Two%20Wells"
  expect Query { ..with_fountains("1.0.4.1_-1.0.-4.-1"), name: "Two Wells" }.design() == two_wells
}

test "any design is read back from its link" (design: Design) {
  var values = List<Text>()
  for pair in query_for(design).split('&') {
    [_, value] = pair.split('=').list() else panic("a parameter has one equals sign")
    values.push(value.percent_decode()?.utf8_lossy() else panic("it's encoded"))
  }

  [walls, start, fountains, name] = values else panic("there are four parameters")
  read = Query { walls, start, fountains, name }.design()
  expect read == Design { ..design, name: read.name }
  if not design.name.has('\n') and not design.name.has('\r') { expect read.name == design.title() }
}

test "a fountain is four whole numbers from -99 to 99" {
  expect with_fountains("99.-99.0.-0").design().fountains == [Point(99, -99, 0, 0)]
  bad = each(
    "",
    "1.0.4",
    "1.0.4.1.0",
    "1.0.4.",
    "100.0.0.0",
    "0.0.0.-100",
    "99999999999999999999.0.0.0",
    "-9223372036854775808.0.0.0",
    "1e1.0.0.0",
    "0x5.0.0.0",
    " 5.0.0.0",
    "5,0,0,0",
    "--5.0.0.0",
  )
  expect with_fountains("5.0.0.0_{bad}").design() fails Malformed.fountain(1)
}

test "the walls and the start have to be named exactly" {
  good = with_fountains("5.0.0.0")
  expect Query {
    ..good,
    walls: each(none, some(""), some("moon"), some("Gate")),
  }.design() fails Malformed.walls

  expect Query { ..good, start: each(none, some("kite")) }.design() fails Malformed.start
}

test "a link without fountains has the fault that a design without them does" {
  expect Query { ..with_fountains(""), fountains: each(none, some("")) }.design().faults()
    == [:no_fountains]
}

test "a line break in a name becomes a space" {
  expect Query { ..with_fountains("5.0.0.0"), name: "a\nb\rc" }.design().name == "a b c"
}
