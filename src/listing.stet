// Draws the list of steps or faults beside the map.
import extra/tui { Frame, Run, Style }
import ./app { App }
import ./report { Item }
import ./styles { faint }

const heading_style = Style { color: :yellow, bold: true }
const caution_style = Style { color: :yellow }

pub fn draw(edit frame: Frame, app: App) {
  items = app.items()
  if items.is_empty() or frame.rows < 3 { return }
  is_steps = app.route() is not none
  tag_style = if is_steps { faint } else { Style { color: :red, bold: true } }
  tag_width = items[items.size - 1].tag.size
  var rows = List<List<Run>>(), cautions = List<(Size, Size)>(), selected_end = 0
  for i, item in items {
    if item.heading is some(heading) {
      rows.append(tui.wrap([Run { text: heading, style: heading_style }], frame.columns))
    }

    if item.caution is some(caution) {
      start = rows.size
      rows.append(tui.wrap([Run { text: caution, style: caution_style }], frame.columns))
      cautions.push((start, rows.size))
    }

    rows.append(item_rows(item, frame.columns, tag_width, tag_style, app.selected == i))
    if app.selected == i { selected_end = rows.size }
  }

  title = if is_steps {
    items.size.with_noun("step", "steps")
  } else {
    items.size.with_noun("fault", "faults")
  }

  frame.put(0, 0, "── {title}: n next, p previous {"─".repeat(frame.columns)}", faint)

  // It scrolls to keep a few rows in view below the selected item.
  room = frame.rows - 1
  first = (selected_end - room * 2 / 3).clamp(0, max(rows.size - room, 0))
  has_more = first + room < rows.size
  end = if has_more { first + room - 1 } else { rows.size }

  // A caution is shown whole or not at all.
  for (from, to) in cautions {
    if from < first or to > end {
      for edit row in rows[from..to] { row.clear() }
    }
  }

  for i, row in rows[first..end] { frame.put_row(0, i + 1, row) }
  if has_more { frame.put(0, room, "… n for more", faint) }
}

fn item_rows(
  item: Item,
  columns: Size,
  tag_width: Size,
  tag_style: Style,
  is_selected: Bool,
) -> List<List<Run>> {
  var rows = List<List<Run>>()
  var tag = item.tag
  for line in item.lines {
    text = Run { text: line, style: Style { reverse: is_selected } }
    for row in tui.wrap([text], max(columns - tag_width - 1, 1)) {
      rows.push([Run { text: "{tag.pad_start(tag_width)} ", style: tag_style }] + row)
      tag = ""
    }
  }

  rows
}
