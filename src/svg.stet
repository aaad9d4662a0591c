// The few shapes that the page is made of. They're styled by attributes and not by CSS, which
// office programs often ignore when an SVG is pasted into them.
import markup
import unicode
import ./variance { Effect }

// Teal and red-orange stay apart for most color-blind readers.
pub table Color | code: Literal {
  ink           | "#1f2933"
  muted         | "#66727f"
  expense       | "#c3cbd4"
  income        | "#8593a3"
  grid          | "#e2e6ea"
  rule          | "#c5ccd3"
  band          | "#eef1f4"
  paper         | "#ffffff"
  favorable     | "#0b7f74"
  unfavorable   | "#cf3f1e"
}

pub table Color.of(effect: Effect) -> Color {
  :favorable   => :favorable
  :unfavorable => :unfavorable
  :neutral     => :muted
}

pub type Anchor = start | middle | end
pub type Weight = normal | bold

pub data Font { size: F64 = 12.0, weight: Weight = :normal, color: Color = :ink }

pub data Area { x: F64, y: F64, width: F64, height: F64 }

pub fn Area.right(self) -> F64 { @x + @width }
pub fn Area.bottom(self) -> F64 { @y + @height }
pub fn Area.middle(self) -> F64 { @y + @height / 2.0 }

// Two decimal places are finer than any screen or printer.
fn px(length: F64) -> F64 { (length * 100.0).round() / 100.0 }

pub fn document(width: F64, height: F64, title: Str, content: [Html]) -> Text {
  background = rect(Area { x: 0.0, y: 0.0, width, height }, :paper)
  patterns = [Color.favorable, Color.unfavorable, Color.muted].map(hatch_pattern)
  whole: Html = """
    <svg xmlns="http://www.w3.org/2000/svg" width="{px(width)}" height="{px(height)}" viewBox="0 0 {px(width)} {px(height)}" font-family="Helvetica, Arial, Liberation Sans, sans-serif">
    <title>{title}</title>
    <defs>
    {patterns}</defs>
    {background}{content}</svg>

    """
  whole.xml()
}

// Shapes that show `tooltip` when the pointer rests on them.
pub fn group(tooltip: Str, content: [Html]) -> Html {
  "<g>\n<title>{tooltip}</title>\n{content}</g>\n"
}

pub fn rect(area: Area, color: Color) -> Html {
  """
    <rect x="{px(area.x)}" y="{px(area.y)}" width="{px(area.width)}" height="{px(area.height)}" fill="{color.code}"/>

    """
}

fn hatch_pattern(color: Color) -> Html {
  """
    <pattern id="hatch-{color}" width="4" height="4" patternUnits="userSpaceOnUse" patternTransform="rotate(45)"><path d="M0 0h4v4H0z" fill="#ffffff"/><path d="M1 0h1.7v4H1z" fill="{color.code}"/></pattern>

    """
}

// `color` is one that an effect can have.
pub fn hatched_rect(area: Area, color: Color) -> Html {
  """
    <rect x="{px(area.x)}" y="{px(area.y)}" width="{px(area.width)}" height="{px(area.height)}" fill="url(#hatch-{color})" stroke="{color.code}" stroke-width="0.6"/>

    """
}

pub fn diamond(x: F64, y: F64) -> Html {
  """
    <path d="M{px(x)} {px(y - 4.5)}l4.5 4.5l-4.5 4.5l-4.5 -4.5z" fill="{Color.ink.code}" stroke="{Color.paper.code}"/>

    """
}

pub fn vertical_rule(x: F64, top: F64, bottom: F64, color: Color) -> Html {
  rect(Area { x: x - 0.5, y: top, width: 1.0, height: bottom - top }, color)
}

pub fn horizontal_rule(left: F64, right: F64, y: F64, color: Color) -> Html {
  rect(Area { x: left, y: y - 0.5, width: right - left, height: 1.0 }, color)
}

// `middle` is the height at which the digits are centered.
pub fn text(words: Str, x: F64, middle: F64, font: Font, anchor: Anchor = :start) -> Html {
  """
    <text x="{px(x)}" y="{px(middle + 0.35 * font.size)}" font-size="{font.size}" font-weight="{font.weight}" text-anchor="{anchor}" fill="{font.color.code}">{words}</text>

    """
}

// The viewer's fonts aren't known, so this is an estimate that leans wide, from Helvetica's widths.
pub fn Font.width(self, words: Str) -> F64 {
  var ems = 0.0
  for letter in words.chars { ems += width_in_ems(letter, @weight) }
  ems * @size
}

fn width_in_ems(letter: Char, weight: Weight) -> F64 {
  (normal, bold) = match letter {
    ' ' | ',' | '.' | 'i' | 'j' | 'l' | 'I' | '/' | '\'' | '·' => (0.28, 0.28)
    'f' | 't' | 'r' | '(' | ')' | '-' | ':' | ';' => (0.33, 0.39)
    'm' | 'w' | 'M' | '%' => (0.89, 0.89)
    'W' | '@' | '…' | '→' => (1.02, 1.02)
    'æ' | 'œ' | 'ŵ' | '¼'..='¾' | 'π' | 'ω' | 'ώ' => (0.94, 0.94)
    'ф' | 'ш' | 'щ' | 'ы' | 'ю' | 'љ' | 'њ' => (0.97, 0.97)
    'Æ' | 'Œ' | 'Љ' | 'Њ' | 'Ш' | 'Щ' | 'Ы' | 'Ю' => (1.09, 1.09)
    '—' | '―' | '‰' | '№' | '™' | '←' => (1.11, 1.11)
    // These are drawn as a space, and the other control characters as the replacement character.
    '\t' | '\n' | '\r' => (0.28, 0.28)
    '\u{0}'..='\u{1f}' | '\u{fffd}' => (1.03, 1.03)
    '0'..='9' => (0.56, 0.56)
    '+' | '−' | '<' | '>' => (0.59, 0.59)
    'a'..='z' => (0.56, 0.61)
    '!'..='~' => (0.75, 0.78)
    else => match unicode.char_width(letter) {
      0 => (0.0, 0.0)
      1 => if unicode.is_upper(letter) { (0.9, 0.95) } else { (0.7, 0.75) }
      else => (1.25, 1.25)
    }
  }

  if weight == :bold { bold } else { normal }
}

// Cuts `words` short with an ellipsis, if they're wider than `room`.
pub fn Font.shorten(self, words: Str, room: F64) -> Text {
  if @width(words) <= room { return words }

  var kept = "", used = @width("…")
  for grapheme in unicode.graphemes(words) {
    used += @width(grapheme)
    if used > room { break }
    kept.add(grapheme)
  }

  "{kept.trim_end()}…"
}
