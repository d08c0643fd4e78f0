// The other tests read a shape's attributes, but a style sheet outranks those. So these tests let
// the sheet do only what's known to leave every fade, cap, link and dotted line plain to see. To
// use a new property, look at its effect in a browser, and then add it to `is_harmless`.
import html
import html/css_syntax
import ../samples { story_from }
import ../story { Story }
import ../tales
import ./reading { picture_of }

type Declaration { selectors: Text, property: Text, value: Text }
type Element { name: Text, classes: List<Text> }
type Fault = unreadable(Text) | harmful(Declaration, Element) | missing(Text, Text)

// This leaves out the marks of at-rules, escapes, functions, `!important` and nested markup.
const plain_css =
  ascii_set_where(c => { c.is_letter() or c.is_digit() or " \n.,:;\{}#-*\"".has(c) })

// This only scales the whole picture. test/browser.py prints it.
const print_rule = `@media print { svg.storytime { max-width: 100%; height: auto } }`

// Fails on anything but one sheet, directly between the picture's title and its paper, that's plain
// apart from the rule for printing.
fn declarations_in(svg: Str) -> List<Declaration> {
  (_, some(rest)) = svg.cut_text("</title>\n<style>") else fail Fault.unreadable("its start")
  (source, some(shapes)) = rest.cut_text("</style>\n") else fail Fault.unreadable("its end")
  if not shapes.starts_with("<rect width=") or shapes.contains("<style") or source.has('<') {
    fail Fault.unreadable("the markup around it")
  }

  (above, some(below)) = source.cut_text("\n{print_rule}\n") else fail Fault.unreadable("printing")
  var declarations = List<Declaration>()
  for rule in css_syntax.strip_comments("{above}\n{below}").trim().trim_suffix("}").split('}') {
    [selectors, body] = rule.split('{').list() else fail Fault.unreadable(rule)
    if not rule.bytes.all(byte => plain_css.has(byte)) or selectors.has('"') {
      fail Fault.unreadable(rule)
    }

    for entry in body.split(';').filter(entry => not entry.is_blank()) {
      [property, value] = entry.split(':').list() else fail Fault.unreadable(entry)
      if value.count("\"") % 2 == 1 or property.has('"') { fail Fault.unreadable(entry) }
      declarations.push(Declaration {
        selectors: selectors.trim(),
        property: property.trim(),
        value: value.trim(),
      })
    }
  }

  declarations
}

fn elements_in(svg: Str) -> Set<Element> {
  var elements = Set<Element>()
  for token in html.tokens(svg) {
    :start(tag) = token else continue
    classes = (tag.get("class") else "").words().map(class => copy class)
    elements.add(Element { name: tag.name.lower_ascii(), classes })
  }

  elements
}

// This ignores ancestors, ids and states such as :hover, so it can only match too much.
fn may_match(selector: Str, element: Element) -> Bool {
  subject = selector.words().last() else return true
  parts = subject.cut(':').0.cut('#').0.split('.').list()
  (parts[0] is "" | "*" or parts[0].lower_ascii() == element.name)
    and parts[1..].all(class => element.classes.has(class))
}

fn is_between(value: Str, low: F64, high: F64) -> Bool {
  value.trim_suffix("px").to_float() is some(number) and low <= number <= high
}

// Whether a color stands out from the pale paper.
fn is_dark(value: Str) -> Bool {
  digits = value.strip_prefix("#") else return false
  digits.size is 3 | 6
    and digits.parse_digits(16) is not none
    and digits.bytes.chunks(digits.size / 3).all(channel => channel[0] < '9')
}

// Whether round dots of any allowed width would neither run together nor be far apart.
fn is_dotted(value: Str) -> Bool {
  value.words().list() is [dot, gap] and is_between(dot, 0.1, 2.0) and is_between(gap, 4.0, 8.0)
}

// Nothing here may touch a gradient, a bar or a cap. What's drawn near them has to stay small.
fn is_harmless(element: Element, property: Str, value: Str) -> Bool {
  is_link = element.classes.has("link")
  is_tie = element.classes.has("tie")
  is_axis = element.classes.has("axis")
  match property {
    "font-family" | "font-style" | "font-weight" | "text-anchor" => true
    "font-size" => is_between(value, 8.0, if element.classes.has("title") { 40.0 } else { 16.0 })
    "fill" =>
      element.name is "text" | "tspan" | "circle" or ((is_link or is_axis) and value == "none")
    "opacity" => is_link and is_between(value, 0.4, 1.0)
    "stroke" => is_axis or (is_tie and is_dark(value))
    "stroke-width" => if is_tie {
      is_between(value, 1.0, 3.0)
    } else {
      (is_link or is_axis) and is_between(value, 1.0, 5.0)
    }
    "stroke-linecap" => value == "round"
    "stroke-dasharray" => is_tie and is_dotted(value)
    else => false
  }
}

// Without these, a link would be a black blot, and a dotted line would be unseen or solid.
const needed: List<(Text, Text)> = [
  (".link", "fill"),
  (".tie", "stroke"),
  (".tie", "stroke-linecap"),
  (".tie", "stroke-dasharray"),
]

// Every declaration that could reach an element has to be harmless, so it doesn't matter which
// wins.
fn check_sheet(svg: Str) {
  declarations = declarations_in(svg)
  for element in elements_in(svg) {
    for said in declarations {
      if said.selectors.split(',').any(selector => may_match(selector, element))
          and not is_harmless(element, said.property, said.value) {
        fail Fault.harmful(said, element)
      }
    }
  }

  for (selector, property) in needed {
    if not declarations.any(said => said.selectors == selector and said.property == property) {
      fail Fault.missing(selector, property)
    }
  }
}

// These have sharp and soft edges, dotted lines, a title and a note between them.
fn samples() -> List<Text> {
  ["- wake; - storm", "title: Tide; - wake: rain; - storm; storm meets wake"].map(
    lines => picture_of(story_from(lines))
  )
}

test "the style sheet hides no fade, cap, link or dotted line" (seed: u64) {
  for svg in samples() + [picture_of(tales.possible(seed))] { check_sheet(svg) }
}

// Checks the shapes that say that a picture is of a trial reading, or hides some episodes.
fn check_caveats(svg: Str) {
  for said in declarations_in(svg) {
    for (name, class) in [
      ("rect", "trial"),
      ("g", "change"),
      ("g", "hidden-episode"),
      ("text", "heading"),
      ("tspan", "heading"),
      ("text", ""),
    ] {
      element = Element { name, classes: [class] }
      if said.selectors.split(',').any(selector => may_match(selector, element))
          and (not is_harmless(element, said.property, said.value)
            or (said.property == "fill" and not is_dark(said.value))) {
        fail Fault.harmful(said, element)
      }
    }
  }
}

test "the style sheet leaves a trial reading's heading and lines legible" {
  check_caveats(picture_of(tales.supposing(0)))

  rule = each(`.change { display: none }`, `.change text { fill: #fff }`, `.trial { fill: #000 }`)
  expect check_caveats(with_rule(rule)) fails :harmful(_, _)
}

test "the style sheet leaves the hidden episodes' heading and names legible" {
  svg = picture_of(Story { ..story_from("- wake; - storm"), hidden: Set.of([0]) })
  check_sheet(svg)
  check_caveats(svg)

  rule = each(
    `.hidden-episode { display: none }`,
    `.hidden-episode text { fill: #fff }`,
    `tspan { fill: #fff }`,
  )
  expect check_caveats(with_rule(rule)) fails :harmful(_, _)
}

// Web pages and their frameworks commonly use these classes to put something out of sight.
const hiding_classes = """
  hidden hide invisible is-hidden is-invisible d-none none sr-only visually-hidden
  screen-reader-text offscreen collapse collapsed closed fade modal tooltip no-print noprint
  """

test "no part of a picture has a class that web pages use for hiding" (seed: u64) {
  story = each(tales.hiding(tales.possible(seed), seed), tales.supposing(seed))
  classes = elements_in(picture_of(story)).keys().flat_map(element => element.classes)
  expect classes.filter(class => hiding_classes.words().has(class)) == []
}

// The rest of these tests try the check itself, on edited sheets.

fn with_rule(rule: Str) -> Text { samples()[1].replace("</style>", "{rule}\n</style>") }

test "a rule that hides or overrides one of them is caught" {
  rule = each(
    `stop { stop-opacity: 1 }`,
    `#bar0 stop { stop-color: #fbf8f1 }`,
    `.bar rect { fill: #a9d0ea }`,
    `rect { stroke: #000 }`,
    `.firm { display: none }`,
    `.note, .end { fill: none }`,
    `.start { width: 0 }`,
    `.link { opacity: 0 }`,
    `.link:hover { opacity: 0.05 }`,
    `path { stroke: #fbf8f1 }`,
    `.link { stroke-width: 0 }`,
    `.link { stroke-dasharray: 0 9999 }`,
    `.tie { stroke: #fbf8f1 }`,
    `.tie { stroke-dasharray: none }`,
    `line { stroke-linecap: butt }`,
    `g { visibility: hidden }`,
    `:root { stroke-opacity: 0 }`,
    `* { opacity: 0.5 }`,
    `.axis { stroke-width: 900 }`,
    `.name { font-size: 400px }`,
  )
  expect check_sheet(with_rule(rule)) fails :harmful(_, _)
}

test "what the check can't read is caught" {
  rule = each(
    `@media print { .link { opacity: 0 } }`,
    `[class] { opacity: 0 }`,
    `.l\69nk { opacity: 0 }`,
    `.name { font-family: "Georgia }`,
    `.name { fill: #000`,
    `</style><style>.link { opacity: 0 }`,
  )
  expect check_sheet(with_rule("{rule}\n.note \{ fill: #000 }")) fails :unreadable(_)
}

test "a lost rule is caught" {
  class = each(".link", ".tie")
  expect check_sheet(samples()[1].replace(class, ".unused")) fails :missing(_, _)
}

test "a change of taste passes" {
  check_sheet(
    with_rule(
      each(
        `/* warmer */ text { font-family: "Gill Sans", serif; fill: #321 }`,
        `.link { opacity: 0.8; stroke-width: 2px }`,
        `.tie { stroke: #000; stroke-dasharray: 1 5 }`,
        `.conflict { fill: #fee; stroke-width: 3 }`,
      )
    )
  )
}
