// Draws the list of steps or faults beside the map.
import extra/tui { Frame, Run, Style }
import ./app { App }
import ./report { Item }
import ./styles { faint }

const heading_style = Style { color: :yellow, bold: true }
const caution_style = Style { color: :yellow }

// What's being listed.
table Kind | one: Str | many: Str | tag_style: Style {
  steps    | "step"   | "steps"   | faint
  faults   | "fault"  | "faults"  | Style { color: :red, bold: true }
}

type Row = List<Run>

// A heading, a caution or an item, wrapped to the list's width.
type Block { rows: List<Row>, is_selected: Bool = false, is_whole_or_hidden: Bool = false }

// The list's rows that are in view, from `first` to just before `end`.
type Window { first: Int, end: Int, has_more: Bool }

pub fn draw(edit frame: Frame, app: App) {
  items = app.items()
  if items.is_empty() or frame.rows < 3 { return }
  kind: Kind = if app.route() is none { :faults } else { :steps }
  title = items.size.with_noun(kind.one, kind.many)
  frame.put(0, 0, "── {title}: n next, p previous {"─".repeat(frame.columns)}", faint)

  blocks = blocks_for(items, kind, app.selected, frame.columns)
  window = scrolled(blocks, frame.rows - 1)
  draw_blocks(edit frame, blocks, window)
  if window.has_more { frame.put(0, frame.rows - 1, "… n for more", faint) }
}

fn blocks_for(items: [Item], kind: Kind, selected: Size?, columns: Size) -> List<Block> {
  tag_width = items.last()?.tag.size else return []
  var blocks = List<Block>()
  for i, item in items {
    if item.heading is some(heading) {
      blocks.push(Block { rows: tui.wrap([Run { text: heading, style: heading_style }], columns) })
    }

    // Half of a caution could mislead.
    if item.caution is some(caution) {
      rows = tui.wrap([Run { text: caution, style: caution_style }], columns)
      blocks.push(Block { rows, is_whole_or_hidden: true })
    }

    is_selected = selected == i
    rows = item_rows(item, columns, tag_width, kind.tag_style, is_selected)
    blocks.push(Block { rows, is_selected })
  }

  blocks
}

fn item_rows(
  item: Item,
  columns: Size,
  tag_width: Size,
  tag_style: Style,
  is_selected: Bool,
) -> List<Row> {
  var rows = List<Row>()
  var tag = item.tag
  for line in item.lines {
    text = Run { text: line, style: Style { reverse: is_selected } }
    for row in tui.wrap([text], max(columns - tag_width - 1, 1)) {
      rows.push([Run { text: "{tag.pad_start(tag_width)} ", style: tag_style }] + row)
      tag = ""
    }
  }

  rows
}

// Keeps a few rows in view below the selected item. If the list goes on past the `room`, that takes
// a row to say.
fn scrolled(blocks: [Block], room: Int) -> Window {
  var total = 0, selected_end = 0
  for block in blocks {
    total += block.rows.size
    if block.is_selected { selected_end = total }
  }

  first = (selected_end - room * 2 / 3).clamp(0, max(total - room, 0))
  has_more = first + room < total
  Window { first, end: if has_more { first + room - 1 } else { total }, has_more }
}

// Draws under the title. A block that's hidden still takes up its rows.
fn draw_blocks(edit frame: Frame, blocks: [Block], window: Window) {
  var top = 0
  for block in blocks {
    bottom = top + block.rows.size
    (from, to) = (max(top, window.first), min(bottom, window.end))
    if (from, to) == (top, bottom) or not block.is_whole_or_hidden {
      for at in from..to {
        frame.put_row(0, 1 + at - window.first, block.rows[at - top])
      }
    }

    top = bottom
  }
}
