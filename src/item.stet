// The layout of an item in the lists of moves, gaps and crews.
import extra/term_ui as ui
import extra/tui { Run, Style }
import ./whole_list { Rows }

pub data Item { title: Text, tag: Run, details: List<Run> }

// Text that wraps between its indent and any tag at its right, since a time or a name that's cut
// short would be of no use.
data Paragraph { indent: Size = 0, body: Run, tag: Run? = none }

const gap_before_tag = 1

fn Item.paragraphs(self) -> List<Paragraph> {
  heading = Paragraph { body: Run { text: @title, style: Style { bold: true } }, tag: @tag }
  [heading] + @details.map(detail => Paragraph { indent: 2, body: detail })
}

// For `ui.list`, which wraps the text itself, and only knows the width afterward.
pub fn Item.show(self) {
  for paragraph in @paragraphs() {
    ui.row(gap: if paragraph.tag is none { 0 } else { gap_before_tag }, () => {
      if paragraph.indent > 0 { ui.label("", width: :fixed(paragraph.indent)) }
      ui.text(paragraph.body.text, style: paragraph.body.style, width: :fill)
      if paragraph.tag is some(tag) {
        ui.label(tag.text, style: tag.style, width: :fixed(tui.display_width(tag.text)))
      }
    })
  }
}

// For `whole_list`, which has to know whether all of it fits before any is drawn.
pub fn Item.rows(self, columns: Size) -> Rows {
  @paragraphs().flat_map(paragraph => paragraph.rows(columns))
}

fn Paragraph.rows(self, columns: Size) -> Rows {
  tag_width = if @tag is some(tag) { tui.display_width(tag.text) + gap_before_tag } else { 0 }
  room = max(columns - @indent - tag_width, 1)
  var rows = whole_list.wrap(@body.text, @body.style, room)
  if @tag is some(tag) {
    padding = max(room - tui.row_width(rows[0]), 0) + gap_before_tag
    rows[0] += [Run { text: " ".repeat(padding) }, tag]
  }

  if @indent > 0 {
    for edit row in rows { row.insert(0, Run { text: " ".repeat(@indent) }) }
  }

  rows
}
