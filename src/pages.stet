// The layout that the sheet and the key share, and what changes with the paper.
import markup
import ./editions { Edition }
import ./svg { Box, Font, number }

pub table Paper | width_mm: F64 | height_mm: F64 {
  a4            | 210.0         | 297.0
  letter        | 215.9         | 279.4
}

// Letter is shorter than A4 and the chart can't shrink, so these parts below it do.
pub type Part = sheet_timetables | answer_row | diary | key_timetables

pub table height_of(part: Part, paper: Paper) -> F64 {
  :sheet_timetables | :a4     => 384.0
  :sheet_timetables | :letter => 336.0
  :answer_row       | :a4     => 25.0
  :answer_row       | :letter => 21.0
  :diary            | :a4     => 292.0
  :diary            | :letter => 256.0
  :key_timetables   | :a4     => 362.0
  :key_timetables   | :letter => 330.0
}

const units_per_mm = 4.0

pub const margin = 40.0
pub const content_width = 760.0

// The baseline of the title.
pub const title_y = 62.0

// The box of a part that begins this far down the page, and runs from margin to margin.
pub fn area_of(part: Part, paper: Paper, y: F64) -> Box {
  Box { x: margin, y, width: content_width, height: height_of(part, paper) }
}

pub fn heading(x: F64, y: F64, words: Str) -> Html {
  svg.text(x, y, words, Font { size: 17.0, is_bold: true, is_serif: true })
}

// Without this, a browser adds margins of its own, and shrinks the page to fit them.
table print_style(paper: Paper) -> Html {
  :a4     => "<style>@page \{ size: A4; margin: 0 }</style>"
  :letter => "<style>@page \{ size: letter; margin: 0 }</style>"
}

// Returns a whole SVG file, with the title at its head and the edition at its foot. The body has
// the same width on either paper, and is centered.
pub fn draw(paper: Paper, title: Str, edition: Edition, body: [Html]) -> Text {
  width = paper.width_mm * units_per_mm
  height = paper.height_mm * units_per_mm
  left = margin - (width - content_width) / 2.0
  header = svg.text(margin, title_y, title, Font { size: 30.0, is_bold: true, is_serif: true })
  footer = svg.text(margin + content_width, height - 28.0, edition.foot(), Font {
    size: 10.0,
    color: svg.faint_ink,
    anchor: :end,
  })

  document: Html = """
    <svg xmlns="http://www.w3.org/2000/svg" width="{number(paper.width_mm)}mm" height="{number(paper.height_mm)}mm" viewBox="{number(left)} 0 {number(width)} {number(height)}" font-family="Arial, Helvetica, sans-serif">
    <title>{title}</title>
    {print_style(paper)}
    <rect x="{number(left)}" width="{number(width)}" height="{number(height)}" fill="white"/>
    {header}{body}{footer}</svg>

    """
  document.xml()
}
