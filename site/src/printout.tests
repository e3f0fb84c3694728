// Reads a panel's SVG file back, as a printer or a cutting machine would.
import html

import ./helpers { path_points }
import ./vector { Bounds, Vector }

// `box` is about where its ink is, if it's a number.
pub data Words { text: Text, box: Bounds }

pub data Printout {
  size: Vector = Vector(0.0, 0.0),
  cuts: List<List<Vector>> = [],
  // Those on a plan, which aren't for cutting.
  outlines: List<List<Vector>> = [],
  words: List<Words> = [],
  // The paths of the lines that are printed, with their colors.
  rules: List<(Text, Text)> = [],
}

pub fn attribute(tag: html.Tag, name: Str) -> Text {
  tag.attributes.first_where(((key, _)) => key == name)?.1 else ""
}

fn number(tag: html.Tag, name: Str) -> F64 {
  attribute(tag, name).replace("mm", "").to_float() else panic("{name} isn't a number")
}

pub fn Printout.new(file: Str) -> Printout {
  var printout = Printout {}, groups = List<Text>(), label: html.Tag? = none
  for token in html.tokens(file) {
    match token {
      :start(tag) if tag.name == "svg" => {
        printout.size = Vector(number(tag, "width"), number(tag, "height"))
        expect attribute(tag, "width").ends_with("mm") and attribute(tag, "height").ends_with("mm")
        expect attribute(tag, "viewbox") == "0 0 {printout.size.x} {printout.size.y}"
      }
      :start(tag) if tag.name is "g" | "defs" => groups.push(attribute(tag, "id"))
      :start(tag) if tag.name == "text" => label = tag
      :start(tag) if tag.name == "path" => printout.add(groups[groups.size - 1], tag)
      :end(name) if name is "g" | "defs" => groups.truncate(groups.size - 1)
      :text(text) => if label.take() is some(tag) {
        (at, size) = (Vector(number(tag, "x"), number(tag, "y")), number(tag, "font-size"))
        half = 0.3 * size * F64(text.size)
        box = Bounds { low: at - Vector(half, 0.7 * size), high: at + Vector(half, 0.0) }
        printout.words.push(Words { text, box })
      }
      else => {}
    }
  }

  printout
}

fn Printout.add(edit self, group: Str, tag: html.Tag) {
  path = attribute(tag, "d")
  if group == "print" { @rules.push((path, attribute(tag, "stroke"))) }
  if group is not "cut" | "outlines" { return }
  expect path.ends_with("Z") and path.find_last('M') == 0 and tag.attributes.size == 1
  if group == "cut" { @cuts.push(path_points(path)) } else { @outlines.push(path_points(path)) }
}

pub fn Printout.says(self, text: Str) -> Bool { @words.any(words => words.text == text) }

pub fn Printout.numbers(self) -> List<(Int, Bounds)> {
  @words.filter_map(words => (try words.text.to_int(), words.box))
}
