// A preview and its file are drawn by separate code. This reads both back, works out what each one
// paints, in order, and compares those.
import colors
import html
import json
import test_tabs { BrowserTab, css, open_tab }

import ./detail { Detail, Ink }
import ./driver { enter, open_copy }
import ./examples
import ./geometry { Point }
import ./helpers { path_points, transformed }

with test_tabs

data Element {
  tag: Text,
  attributes: Map<Text, Text> = Map(),
  words: Text = "",
  children: List<Element> = [],
}

const tags: List<Text> = ["svg", "g", "defs", "clipPath", "use", "path", "rect", "text"]

// An element has these from its parent, unless it sets them itself.
const inherited: List<Text> = [
  "fill", "fill-opacity", "fill-rule", "stroke", "stroke-opacity", "stroke-width", "stroke-linecap",
  "stroke-linejoin", "font-family", "font-size", "font-style", "text-anchor",
]

// These apply to an element and to all that's in it.
const placing: List<Text> = ["transform", "opacity", "viewBox", "x", "y", "width", "height", "d"]

const linking: List<Text> = ["id", "href", "clip-path"]

fn read_preview(tab: BrowserTab, selector: Str) -> Element {
  tag = tags.first_where(it => tab.count(css("{selector}:is({it})")) == 1)
    else panic("{selector} is a kind of element that this test doesn't know")
  var element = Element { tag: tag.lower_ascii() }
  for name in inherited + placing + linking {
    if tab.attribute(css(selector), name) is some(value) { element.attributes[name] = value }
  }

  if tag == "use" and tab.attribute(css(selector), "class") == "piece" {
    element.attributes["class"] = "piece"
  }

  if tag == "text" { element.words = tab.texts(css(selector)).join("") }
  while tab.count(css("{selector} > :nth-child({element.children.size + 1})")) == 1 {
    element.children.push(read_preview(tab, "{selector} > :nth-child({element.children.size + 1})"))
  }

  element
}

fn read_file(text: Str) -> Element {
  var open: List<Element> = [Element { tag: "file" }]
  for token in html.tokens(text) {
    match token {
      :start(tag) => {
        open.push(Element { tag: tag.name, attributes: attributes_of(tag) })
        if tag.is_self_closing { close(edit open) }
      }
      :end(_) => close(edit open)
      :text(words) => open[open.size - 1].words.add(words.trim())
      :comment(_) => {}
    }
  }

  open[0].children[0]
}

fn attributes_of(tag: html.Tag) -> Map<Text, Text> {
  known = inherited + placing + linking
  Map.of(tag.attributes.filter(((name, _)) => not name.starts_with("xmlns")), ((name, value)) => {
    spelled = known.first_where(it => it.lower_ascii() == name.replace("xlink:", ""))
    (spelled else panic("this test doesn't know {name}"), value)
  })
}

fn close(edit open: List<Element>) {
  last = open.pop() else panic("an element is open")
  open[open.size - 1].children.push(last)
}

fn Element.find(self, id: Str) -> Element? {
  if @attributes.get("id") == id { return self }
  @children.filter_map(child => child.find(id)).first()
}

// `link` is "#id" or "url(#id)".
fn Element.target(self, link: Str) -> Element {
  @find((link.cut('#').1 else "").replace(")", "")) else panic("{link} leads nowhere")
}

fn setting(name: Str, value: Str) -> Text {
  if name is "fill" | "stroke" and colors.parse(value) is some(color) { return "{name}={color}" }
  "{name}={value}"
}

// A preview uses one outline for several pieces, and a file has each where it lies.
fn spelled_out(root: Element, piece: Element) -> Element {
  shared = root.target(piece.attributes.get("href") else "").attributes.get("d") else ""
  points = transformed(piece.attributes.get("transform") else "", path_points(shared))
  var path = Element { tag: "path" }
  path.attributes["d"] = svg.closed_path(points, places: 3)
  path
}

// A line for each shape that an element paints, with all that affects how it looks.
fn paints(root: Element, element: Element, outer: Map<Text, Text>, frame: Str) -> List<Text> {
  var style = copy outer, inner = "{frame}"
  for name in inherited {
    if element.attributes.get(name) is some(value) { style[name] = value }
  }

  for name in placing {
    if element.attributes.get(name) is some(value) { inner.add(" {name}={value}") }
  }

  if element.attributes.get("clip-path") is some(link) {
    inner.add(" inside={root.target(link).children[0].attributes.get("d") else ""}")
  }

  match element.tag {
    "defs" | "clippath" | "title" => []
    "svg" | "g" => element.children.flat_map(child => paints(root, child, style, inner))
    "use" if element.attributes.has("class") =>
      paints(root, spelled_out(root, element), style, frame)
    "use" => paints(root, root.target(element.attributes.get("href") else ""), style, inner)
    else => {
      looks = style.map((name, value) => setting(name, value)).sorted().join(" ")
      ["{element.tag} {element.words} {looks}{inner}"]
    }
  }
}

// Only the file has a size in millimeters.
fn painted_by(take root: Element) -> List<Text> {
  root.attributes.retain((name, _) => name is not "width" | "height")
  paints(root, root, Map(), "")
}

// This has every ink as a line and as a patch, and a name that has to be escaped.
fn sampler() -> Design {
  var design = Design.plain(:tumble)
  design.first.name = "<b> & \"Co\""
  for ink in Ink.all {
    points: List<Point> = [Point(200 * Int(ink), 100), Point(2500, 900), Point(300, 1500)]
    design.first.details.push(Detail { shape: :line, ink, points })
    design.second.details.push(Detail { shape: :patch, ink, points })
  }

  design
}

test "a preview paints just what its file does" {
  set_time_limit(2m)
  (design, paper) = each((sampler(), "us"), (examples.all[2], "iso"))
  product = each("Poster", "Templates")
  tab = open_tab("/")
  see_through = json.encode(design).replace("#23808f", "#23808f40")
  open_copy(tab, see_through)
  tab.click(product)
  tab.type("Paper", paper)
  if product == "Poster" { tab.type("Creatures across", "3") }
  tab.click("Download SVG")

  shown = painted_by(read_preview(tab, ".sheet"))
  saved = painted_by(read_file(tab.downloads()[0].text()))
  expect saved.any(paint => paint.starts_with("text {design.first.name}"))
  expect saved.count(paint => paint.contains(" inside=")) >= 16
  for i in 0..min(shown.size, saved.size) { expect shown[i] == saved[i] }
  expect shown.size == saved.size
}

test "so do a panel's plan and its sheets" {
  set_time_limit(2m)
  tab = open_tab("/")
  var design = sampler()
  design.panel.value.joins_small = each(false, true)
  open_copy(tab, json.encode(design))
  tab.click("Panel")

  // Some of these pieces are whole, some small or joined, some mirrored, and some turned on their
  // sheet.
  for (label, entry) in [
    ("Width", "404"), ("Height", "130"), ("Tile size", "100"), ("Shift down", "37"),
  ] {
    enter(tab, label, entry)
  }

  for button in ["Download plan", "Download sheet"] {
    tab.click(button)
    shown = painted_by(read_preview(tab, ".sheet"))
    saved = painted_by(read_file(tab.downloads().last()?.text() else ""))
    expect saved.count(paint => paint.contains(" inside=")) >= 16
    for i in 0..min(shown.size, saved.size) { expect shown[i] == saved[i] }
    expect shown.size == saved.size
    tab.click("Next")
  }
}
