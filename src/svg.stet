// The few shapes that are drawn on a page.
import markup
import ./geometry { Point }

pub const ink = "#22303c"
pub const faint_ink = "#5d6b78"
pub const highlight = "#ffd93b"
pub const rule_color = "#b4bfc8"

pub type Anchor = start | middle | end

pub data Font {
  size: F64 = 13.0,
  color: Text = ink,
  anchor: Anchor = :start,
  is_bold: Bool = false,
  is_serif: Bool = false,
}

pub data Box { x: F64, y: F64, width: F64, height: F64 }

// A line of ordinary type that stands here is halfway up the box.
pub fn Box.baseline(self) -> F64 { @y + @height / 2.0 + 4.5 }

pub fn number(value: F64) -> Text { value.to_fixed(1).trim_suffix(".0") }
pub fn pair(point: Point) -> Text { "{number(point.x)},{number(point.y)}" }

// The role names the group for whoever edits or reads the file.
pub fn group(role: Str, parts: [Html]) -> Html { "<g class='{role}'>\n{parts}</g>\n" }

pub fn placed(corner: Point, scale: F64, picture: Html) -> Html {
  "<g transform='translate({pair(corner)}) scale({scale.to_fixed(2)})'>\n{picture}</g>\n"
}

pub fn text(x: F64, y: F64, words: Str, font: Font = Font {}) -> Html {
  weight = if font.is_bold { "bold" } else { "normal" }
  family = if font.is_serif { "Georgia, 'Times New Roman', serif" } else { "inherit" }
  """
    <text x="{number(x)}" y="{number(y)}" font-size="{number(font.size)}" font-family="{family}" font-weight="{weight}" text-anchor="{font.anchor.name}" fill="{font.color}">{words}</text>

    """
}

// SVG breaks no lines itself. This puts as many words on each as fit in so many characters.
pub fn wrap(words: Str, line_length: Int) -> List<Text> {
  var lines = List<Text>()
  for word in words.words() {
    if edit lines.last() is some(line) and line.size + 1 + word.size <= line_length {
      line.add(" {word}")
    } else {
      lines.push(word)
    }
  }

  lines
}

pub fn rect(box: Box, fill: Str, stroke: Str = "none") -> Html {
  """
    <rect x="{number(box.x)}" y="{number(box.y)}" width="{number(box.width)}" height="{number(box.height)}" fill="{fill}" stroke="{stroke}"/>

    """
}

pub fn line(from: Point, to: Point, stroke: Str) -> Html {
  "<path d='M{pair(from)} L{pair(to)}' stroke='{stroke}'/>\n"
}

expect wrap("one two three four", 7) == ["one two", "three", "four"]

test "text is escaped, and numbers are short" {
  expect text(1.0, 2.25, "Salt & <Tar>").text().contains(">Salt &amp; &lt;Tar&gt;</text>")
  expect pair(Point { x: 10.0, y: -2.46 }) == "10,-2.5"
}
