fn typed(name: Name, text: Str, kept: Str = "") -> Form {
  Form { title: "", fields: [Field { name, typed: text, kept }] }
}

test "typing replaces the value that's kept" {
  expect typed(:width, "", kept: "2.5").length(:width) == 25
  expect typed(:width, " 12 ", kept: "2.5").length(:width) == 120
  expect typed(:weight, "7.125").weight(:weight) == 7_125
}

test "a number is never rounded or guessed at" {
  text = each("", "0", "-1", "1.25", "1,5", "2m", "200.1", "99999999999999999999")
  expect typed(:width, text).length(:width) fails Invalid { field: :width, .. }
  expect typed(:weight, each("-1", "0.0001", "7,500", "100001")).weight(:weight) fails Invalid {
    ..,
  }
}

test "a chart is read in any order" {
  expect typed(:chart, "20:4.5, 7.5:12").chart().entries
    == [Entry { radius: 75, capacity: 12_000 }, Entry { radius: 200, capacity: 4_500 }]
}

test "a chart that's ambiguous or too short is refused" {
  text =
    each("", "5:10", "5:10 5.0:8", "5:10 20", "5:10 20:", "0:10 5:8", "5:10 20:-1", "5:2,5 9:1")
  expect typed(:chart, text).chart() fails Invalid { field: :chart, .. }
}

test "a chart reads back as it's shown" (first: Entry, second: Entry) {
  if first.radius >= second.radius { return }
  shown = Chart { entries: [first, second] }
  expect Form { title: "", fields: [chart_field(shown)] }.chart() == shown
}
