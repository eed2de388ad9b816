// Paints a sheet in the order that a browser would, so that tests can ask what's left in view. Each
// shape is laid on as boxes. That's true to the tanks and pipes, which are level or upright, and
// rough for a curve or a text. It panics at any SVG that it doesn't know, which might hide things.
import html

// A place on the page, with y running downward.
pub type Dot = (F64, F64)

pub data Frame { left: F64, top: F64, right: F64, bottom: F64 }

pub fn Frame.overlaps(self, other: Frame) -> Bool {
  @left < other.right and other.left < @right and @top < other.bottom and other.top < @bottom
}

fn Frame.grown(self, wider: F64, taller: F64) -> Frame {
  Frame { left: @left - wider, top: @top - taller, right: @right + wider, bottom: @bottom + taller }
}

fn frame_around(dots: [Dot]) -> Frame {
  (xs, ys) = (dots.map(dot => dot.0).sorted_by(x => x), dots.map(dot => dot.1).sorted_by(y => y))
  Frame { left: xs[0], top: ys[0], right: xs[xs.size - 1], bottom: ys[ys.size - 1] }
}

// One box of paint. `words` is empty unless it stands for a text.
pub data Coat { frame: Frame, color: [F64; 3], opacity: F64 = 1.0, words: Text = "" }

// `scene` is the top left corner of the wall, which the tanks are drawn from.
pub data Painting { coats: List<Coat> = [], scene: Dot = (0.0, 0.0) }

pub type Look = water | red | dark | white | pale

pub fn Painting.look_at(self, dot: Dot) -> Look { look_of(@color_at(dot)) }

pub fn Painting.color_at(self, dot: Dot) -> [F64; 3] {
  var color = [0.0; 3], showing = 1.0
  for coat in reverse @coats {
    frame = coat.frame
    if not (frame.left <= dot.0 <= frame.right and frame.top <= dot.1 <= frame.bottom) { continue }
    for part in 0..3 { color[part] += showing * coat.opacity * coat.color[part] }
    showing *= 1.0 - coat.opacity
    if showing == 0.0 { break }
  }

  color
}

pub fn look_of(color: [F64; 3]) -> Look {
  [red, green, blue] = color
  if blue > red + 80.0 { return :water }
  if red > green + 100.0 { return :red }
  if color.all(part => part < 130.0) { return :dark }
  if color.all(part => part == 255.0) { :white } else { :pale }
}

const known_attributes = """
  class transform fill fill-opacity stroke stroke-width stroke-linejoin stroke-linecap x y x1 y1 x2 y2
  cx cy r rx width height points d font-family font-size font-weight text-anchor xmlns viewbox
  """

// An element, with the attributes that it inherits, and the place that it's drawn from.
data Element { name: Text, attributes: Map<Text, Text> = Map(), origin: Dot = (0.0, 0.0) }

fn Element.child(self, tag: html.Tag) -> Element {
  var child = Element { ..self, name: tag.name }
  for (name, value) in tag.attributes {
    expect known_attributes.words().has(name)
    child.attributes[name] = value
    if name == "transform" {
      shift = numbers(value.trim_prefix("translate(").trim_suffix(")"))
      child.origin = @dot(shift[0], shift[1])
    }
  }

  child
}

fn numbers(text: Str) -> List<F64> {
  text.replace(",", " ").words().map(word => word.to_float() else panic("{word} isn't a number"))
}

fn Element.number(self, name: Str, default: F64 = 0.0) -> F64 {
  numbers(@attributes.get(name) else return default)[0]
}

fn Element.dot(self, x: F64, y: F64) -> Dot { (@origin.0 + x, @origin.1 + y) }
fn Element.dot_at(self, x: Str, y: Str) -> Dot { @dot(@number(x), @number(y)) }

fn Element.color(self, name: Str) -> [F64; 3]? {
  digits = try (try @attributes.get(name)).strip_prefix("#")
  rgb = (if digits == "fff" { "ffffff" } else { digits }).parse_digits(16) else panic("not a color")
  [F64(rgb >> 16), F64((rgb >> 8) & 255), F64(rgb & 255)]
}

// Returns the corners of a shape, in the order that its outline visits them.
fn Element.corners(self) -> List<Dot> {
  match @name {
    "line" => [@dot_at("x1", "y1"), @dot_at("x2", "y2")]
    "polyline" | "polygon" => numbers(@attributes["points"]).chunks(2).map(xy => @dot(xy[0], xy[1]))
    "path" => path_dots(@attributes["d"]).map(dot => @dot(dot.0, dot.1))
    "rect" => outline(@dot_at("x", "y"), @number("width"), @number("height"))
    "circle" => {
      r = @number("r")
      outline(@dot(@number("cx") - r, @number("cy") - r), 2.0 * r, 2.0 * r)
    }
    else => panic("can't paint a {@name}")
  }
}

fn outline(start: Dot, width: F64, height: F64) -> List<Dot> {
  (x, y) = start
  [start, (x + width, y), (x + width, y + height), (x, y + height), start]
}

// Returns the end of each of a path's moves.
fn path_dots(path: Str) -> List<Dot> {
  var dots: List<Dot> = [], at = (0.0, 0.0)
  commands = path.bytes.filter(byte => byte.is_letter())
  operands = path.bytes.split_where(byte => byte.is_letter())
  for index, command in commands {
    values = numbers(operands[index + 1].utf8_lossy())
    end = values.last_items(2)
    at = match command {
      'M' | 'L' | 'Q' => (end[0], end[1])
      'm' | 'l' | 'q' | 'a' => (at.0 + end[0], at.1 + end[1])
      'h' => (at.0 + end[0], at.1)
      'v' => (at.0, at.1 + end[0])
      'z' => at
      else => panic("can't follow {path}")
    }

    dots.push(at)
  }

  dots
}

fn Painting.add_shape(edit self, shape: Element) {
  corners = shape.corners()
  if corners.size < 2 { return }
  if shape.color("fill") is some(color) and shape.name != "line" {
    opacity = shape.number("fill-opacity", 1.0)
    @coats.push(Coat { frame: frame_around(corners), color, opacity })
  }

  color = shape.color("stroke") else return
  half = shape.number("stroke-width", 1.0) / 2.0
  for index in 1..corners.size {
    (from, to) = (corners[index - 1], corners[index])
    wider = if from.1 == to.1 { 0.0 } else { half }
    taller = if from.0 == to.0 { 0.0 } else { half }
    @coats.push(Coat { frame: frame_around([from, to]).grown(wider, taller), color })
    if index > 1 {
      @coats.push(Coat { frame: frame_around([from]).grown(half, half), color })
    }
  }
}

// The widths are estimates, for Helvetica's capitals and for the rest.
fn Painting.add_text(edit self, text: Element, words: Str) {
  size = text.number("font-size")
  width = size * words.char_list().sum(char => if char is 'A'..='Z' { 0.8 } else { 0.52 })
  (x, y) = text.dot_at("x", "y")
  left = match text.attributes.get("text-anchor") else "start" {
    "middle" => x - width / 2.0
    "end" => x - width
    else => x
  }

  frame = Frame { left, top: y - 0.8 * size, right: left + width, bottom: y + 0.25 * size }
  @coats.push(Coat { frame, color: text.color("fill") else panic("unseen text"), words })
}

pub fn paint(svg: Str) -> Painting {
  var painting = Painting {}, open: List<Element> = [Element { name: "" }], words = ""
  for token in html.tokens(svg) {
    match token {
      :start(tag) => {
        element = open[open.size - 1].child(tag)
        if tag.get("class") == "tank" { painting.scene = element.origin }
        if tag.name == "text" { words.clear() }
        if tag.is_self_closing {
          painting.add_shape(element)
        } else {
          expect ["svg", "title", "g", "text", "tspan"].has(tag.name)
          open.push(element)
        }
      }
      :end(name) => {
        element = open.pop() else panic("{name} was never opened")
        expect element.name == name
        if name == "text" { painting.add_text(element, words) }
      }
      :text(piece) => words.add(piece)
      :comment(_) => {}
    }
  }

  expect open.size == 1
  painting
}

test "a later shape hides an earlier one, unless it can be seen through" {
  painting = paint("""
    <svg><g transform="translate(10 0)" fill="#c62828"><rect width="30" height="10"/>
    <rect x="10" width="10" height="10" fill="#fff"/>
    <rect x="20" width="10" height="10" fill="#fff" fill-opacity="0.1"/>
    <polyline points="0,8 30,8" fill="none" stroke="#3d9be0" stroke-width="2"/></g></svg>
    """)
  expect [15.0, 25.0, 35.0].map(x => painting.look_at((x, 6.5))) == [:red, :white, :red]
  expect painting.look_at((25.0, 7.5)) == :water
}
