// The time axis runs from x = 84 to 844, and the value 0 to 11 from y = 532 to 72.
fn drawn(levels: [Level] = [], marks: [Mark] = []) -> Text {
  points: List<Point> = [Point { time: 0.0, value: 10.0 }, Point { time: 100.0, value: 0.0 }]
  panel = Panel { label: "rate", color: "blue", points, levels }
  Plot { title: "Decay", duration: 100.0, panels: [panel], marks }.svg()
}

fn mark(time: F64, label: Str) -> Mark { Mark { time, label, color: "green" } }

test "the curve lines up with the tick labels" {
  svg = drawn()
  expect svg.contains("points='84,113.82 844,532'")
  expect svg.contains("y='113.82' dy='4'>10</text>") and svg.contains("y='532' dy='4'>0</text>")
  expect svg.contains("x='84' y='550'>0</text>") and svg.contains("x='844' y='550'>100</text>")
}

test "the curve is drawn in its color, over a grid that lines up with the labels" {
  svg = drawn()
  expect svg.contains("fill='none' stroke='blue'")
  expect svg.contains(`d="M84 72V532M236 72V532`) and svg.contains(`M84 113.82H844"`)
}

test "a level is drawn only if it's in the curve's range" {
  svg = drawn([Level { value: 5.5, label: "near" }, Level { value: 50.0, label: "far" }])
  expect svg.contains(`d="M84 302H844"`) and svg.contains(">near<")
  expect svg.count(`class="level"`) == 1 and not svg.contains(">far<")
  expect not drawn([Level { value: -1.0, label: "below" }]).contains(">below<")
}

test "two levels at one height keep their labels apart" {
  svg = drawn([Level { value: 5.5, label: "one" }, Level { value: 5.5, label: "two" }])
  expect svg.contains(`y="302" dy="4">one<`) and svg.contains(`y="288" dy="4">two<`)
}

test "every mark has a line at its time, and a label if there's room" {
  svg = drawn(marks: [mark(0.0, "first"), mark(1.0, "crowded"), mark(50.0, "third")])
  expect svg.count("class='mark'") == 3 and svg.contains("class='mark' d='M464 ")
  expect svg.contains(">first<") and not svg.contains(">crowded<") and svg.contains(">third<")
  expect svg.contains("<text x='464' y='60' text-anchor='middle' fill='green'>third<")
}

test "the marks' lines are faded together, and their labels aren't" {
  svg = drawn(marks: [mark(10.0, "first"), mark(10.1, "crowded")])
  (_, some(rest)) = svg.cut_text("<g opacity='0.4'>") else panic("nothing is faded")
  faded = rest.cut_text("</g>").0
  expect faded.count("class='mark'") == 2 and not faded.contains("<text")
}
