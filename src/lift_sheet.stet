// Words what's listed beside the map as plain text, for the crane operator.
import printf
import ./app { App }
import ./report { Item }

const reminder = "Bearings run clockwise from north. "
  + "Heights are of the load's underside, above the deck. "
  + "In a step, swing and reach together, at steady rates."

pub fn text(state: App) -> Text {
  (word, sentence) = report.verdict(state.plan(), state.review(), state.option)
  var lines: List<Text> = ["{word}  {sentence}"]
  if state.route() is some(route)
      and report.level_boom_warning(state.plan(), route) is some(warning) {
    lines.push(warning)
  }

  lines.append(item_lines(state.items()))
  if state.route() is not none { lines.append(["", reminder]) }

  // A name in a sketch's file may have a line break, and what follows could pass for a step.
  lines.map(line => "{printf.replace_control_chars(line)}\n").join("")
}

fn item_lines(items: [Item]) -> List<Text> {
  tag_width = items.last()?.tag.size else return []
  var lines = List<Text>()
  for i, item in items {
    if i == 0 or item.heading is not none { lines.push("") }
    if item.heading is some(heading) { lines.push(heading) }
    if item.caution is some(caution) { lines.push(caution) }
    for row, words in item.lines {
      tag = if row == 0 { item.tag[..] } else { "" }
      lines.push("{tag.pad_start(tag_width)} {words}")
    }
  }

  lines
}
