// Draws the list of steps or faults beside the map.
import extra/tui { Frame, Run, Style }
import ./app { App }
import ./report { Item }

const faint = Style { dim: true }

pub fn draw(edit frame: Frame, app: App) {
  items = app.items()
  if items.is_empty() or frame.rows < 3 { return }
  is_steps = app.route() is not none
  tag_style = if is_steps { faint } else { Style { color: :red, bold: true } }
  tag_width = items[items.size - 1].tag.size
  var rows = List<List<Run>>(), selected_end = 0
  for i, item in items {
    rows.append(item_rows(item, frame.columns, tag_width, tag_style, app.selected == i))
    if app.selected == i { selected_end = rows.size }
  }

  title = if is_steps {
    items.size.with_noun("step", "steps")
  } else {
    items.size.with_noun("fault", "faults")
  }

  frame.put(0, 0, "── {title}: n next, p previous {"─".repeat(frame.columns)}", faint)

  // It scrolls to keep a few rows in view below the selected item.
  room = frame.rows - 1
  first = (selected_end - room * 2 / 3).clamp(0, max(rows.size - room, 0))
  for i, row in rows[first..].first_items(room) { frame.put_row(0, i + 1, row) }
  if first + room < rows.size {
    frame.put(0, room, "… n for more".pad_end(frame.columns), faint)
  }
}

fn item_rows(
  item: Item,
  columns: Size,
  tag_width: Size,
  tag_style: Style,
  is_selected: Bool,
) -> List<List<Run>> {
  var rows = List<List<Run>>()
  if item.heading is some(heading) {
    rows = tui.wrap([Run { text: heading, style: Style { color: :yellow, bold: true } }], columns)
  }

  var tag = item.tag
  for line in item.lines {
    text = Run { text: line, style: Style { reverse: is_selected } }
    for row in tui.wrap([text], max(columns - tag_width - 1, 1)) {
      rows.push([Run { text: "{tag.pad_start(tag_width)} ", style: tag_style }] + row)
      tag = ""
    }
  }

  rows
}
