// A page, and the few shapes that are drawn on it.
import markup
import ./editions { Edition }
import ./geometry { Point }

pub table Paper | width_mm: F64 | height_mm: F64 {
  a4            | 210.0         | 297.0
  letter        | 215.9         | 279.4
}

const units_per_mm = 4.0

pub const margin = 40.0
pub const content_width = 760.0

pub const ink = "#22303c"
pub const faint_ink = "#5d6b78"
pub const highlight = "#ffd93b"
pub const rule_color = "#b4bfc8"

pub type Anchor = start | middle | end

pub data Font {
  size: F64 = 13.0,
  color: Text = ink,
  anchor: Anchor = :start,
  is_bold: Bool = false,
  is_serif: Bool = false,
}

pub data Box { x: F64, y: F64, width: F64, height: F64 }

// Without this, a browser adds margins of its own, and shrinks the page to fit them.
table print_style(paper: Paper) -> Html {
  :a4     => "<style>@page \{ size: A4; margin: 0 }</style>"
  :letter => "<style>@page \{ size: letter; margin: 0 }</style>"
}

// Returns a whole SVG file, with the page's edition at its foot. The body has the same width on
// either paper, and is centered.
pub fn page(paper: Paper, title: Str, edition: Edition, body: [Html]) -> Text {
  width = paper.width_mm * units_per_mm
  height = paper.height_mm * units_per_mm
  left = margin - (width - content_width) / 2.0
  footer = text(margin + content_width, height - 28.0, edition.foot(), Font {
    size: 10.0,
    color: faint_ink,
    anchor: :end,
  })

  document: Html = """
    <svg xmlns="http://www.w3.org/2000/svg" width="{number(paper.width_mm)}mm" height="{number(paper.height_mm)}mm" viewBox="{number(left)} 0 {number(width)} {number(height)}" font-family="Arial, Helvetica, sans-serif">
    <title>{title}</title>
    {print_style(paper)}
    <rect x="{number(left)}" width="{number(width)}" height="{number(height)}" fill="white"/>
    {body}{footer}</svg>

    """
  document.xml()
}

pub fn number(value: F64) -> Text { value.to_fixed(1).trim_suffix(".0") }
pub fn pair(point: Point) -> Text { "{number(point.x)},{number(point.y)}" }

// The role names the group for whoever edits or reads the file.
pub fn group(role: Str, parts: [Html]) -> Html { "<g class='{role}'>\n{parts}</g>\n" }

pub fn placed(corner: Point, scale: F64, picture: Html) -> Html {
  "<g transform='translate({pair(corner)}) scale({scale.to_fixed(2)})'>\n{picture}</g>\n"
}

pub fn text(x: F64, y: F64, words: Str, font: Font = Font {}) -> Html {
  weight = if font.is_bold { "bold" } else { "normal" }
  family = if font.is_serif { "Georgia, 'Times New Roman', serif" } else { "inherit" }
  """
    <text x="{number(x)}" y="{number(y)}" font-size="{number(font.size)}" font-family="{family}" font-weight="{weight}" text-anchor="{font.anchor.name}" fill="{font.color}">{words}</text>

    """
}

pub fn heading(y: F64, words: Str) -> Html {
  text(margin, y, words, Font { size: 17.0, is_bold: true, is_serif: true })
}

pub fn rect(box: Box, fill: Str, stroke: Str = "none") -> Html {
  """
    <rect x="{number(box.x)}" y="{number(box.y)}" width="{number(box.width)}" height="{number(box.height)}" fill="{fill}" stroke="{stroke}"/>

    """
}

pub fn line(from: Point, to: Point, stroke: Str) -> Html {
  "<path d='M{pair(from)} L{pair(to)}' stroke='{stroke}'/>\n"
}

test "text is escaped, and numbers are short" {
  expect text(1.0, 2.25, "Salt & <Tar>").text().contains(">Salt &amp; &lt;Tar&gt;</text>")
  expect pair(Point { x: 10.0, y: -2.46 }) == "10,-2.5"
}
