// These read the saved files, and use none of the page's own geometry to say where things are.
import codec
import test_tabs { TestFile, becomes_true }
import ./battle { Battle }
import ./bracket_helpers { kinked, square_body }
import ./geometry { Bounds, Point }
import ./hydra { Hydra }
import ./lunch { Lunch }
import ./neck { Dot, Neck, Pose, count_necks }
import ./page_helpers { open_battle, open_page_with }
import ./png_helpers { Picture, read_png }
import ./random_beast_helpers { overgrown }

with test_tabs

test "the saved poster shows all of a very wide beast" {
  set_time_limit(300s)
  expect_whole_on_poster(beast_with_arms([-90, 80], 4000))
}

test "the saved poster shows all of a very tall beast, even what's below the pond" {
  set_time_limit(300s)
  expect_whole_on_poster(beast_with_arms([0, 175], 2200))
}

test "the saved poster shows all of a beast that fills the paper" {
  set_time_limit(300s)
  var battle = overgrown()
  while count_necks(battle.hydra.necks) < 500 { battle.hydra.sprout([], kinked(:hero)) }
  expect_whole_on_poster(battle.hydra)
}

test "the saved poster shows all of the pond, when that's wider than the beast" {
  set_time_limit(300s)
  expect_whole_on_poster(beast_with_arms([0], 100))
}

test "the saved poster names the winner, whatever the joints want" {
  var hydra = Hydra(square_body())
  hydra.sprout([], kinked(:pizza, [
    kinked(:pizza, [kinked(:salad), kinked(:pizza), kinked(:salad)]),
  ]))
  tab = open_page_with(hydra)
  tab.click("Make a poster")
  tab.click("Save as SVG")
  words = tags_of(tab.downloads()[0].text())
    .filter(tag => tag.starts_with("text "))
    .filter_map(tag => tag.cut('>').1.map(text => Text(text)))
  expect words[1..8].join(" | ")
    == "The Great Salad Hydra | 3 heads, and not a scratch on it | Salad for lunch | 2 | Salad | 1 | Pizza"
}

test "the saved poster has the whole doodle in an inset, which covers none of the beast" {
  set_time_limit(300s)
  (turns, length) = each(([-90, 95, 0], 4000), ([0, 175, 20], 2200), ([-70, 120, 0], 500))
  var battle = Battle { hydra: beast_with_arms(turns, length) }
  battle.slash([2], 2)
  (svg, png) = saved_posters(battle)
  (above, some(below)) = svg.text().cut_text(`<g class="inset"`) else panic("it has an inset")
  (beast, doodle) = (read_drawing(above), read_inset(below))
  expect beast.faces.size == 2 and doodle.faces.size == 3 and doodle.necks.size == 3
  expect below.contains(">It began like this<") and above.contains(">2 heads, after 1 slash<")

  frame = numbers_in(below, "transform") + numbers_in(below, "width") + numbers_in(below, "height")
  expect beast.printed().all(point => 43.0 < point.x < frame[0] and 255.0 < point.y < 960.0)
  expect doodle.printed().all(point => is_within(point, frame))
  picture = read_png(png.body)
  for drawing in [beast, doodle] {
    expect drawing.outlines().all(point => is_within(point, drawing.view))
    for face in drawing.faces {
      colors = colors_round(picture, drawing, face.at, 20.0)
      expect not colors.all(color => has_color([color], "#fffaf0"))

      // In a face under 10 pixels across, the color blends with the eyes and the outline.
      if drawing.scale() > 0.1 { expect has_color(colors, face.lunch.color) }
    }
  }
}

// Each arm ends in the cake lover, whose cherry makes it the tallest of the faces.
fn beast_with_arms(turns: [Int], length: Int) -> Hydra {
  var hydra = Hydra(square_body())
  stroke = List.filled_by(21, i => Dot { y: -length * i / 20 })
  for turn in turns {
    hydra.sprout([], Neck { stroke, lunch: :cake, pose: Pose { turn } })
  }

  hydra
}

fn expect_whole_on_poster(hydra: Hydra) {
  (svg, png) = saved_posters(Battle { hydra })
  drawing = read_drawing(svg.text())
  expect drawing.necks.size == count_necks(hydra.necks)
  for row in vote.standings(hydra.necks) {
    expect drawing.faces.count(face => face.lunch == row.lunch) == row.votes
  }

  expect drawing.outlines().filter(point => not is_within(point, drawing.view)) == []

  // The portrait is between the story and the verdict, and the beast fills most of it one way.
  printed = drawing.printed()
  expect printed.filter(point => not is_within(point, [43.0, 255.0, 1314.0, 705.0])) == []
  extent = Bounds.around(printed)
  expect extent.width() > 1100.0 or extent.height() > 600.0

  picture = read_png(png.body)
  for face in drawing.faces {
    colors = colors_round(picture, drawing, face.at, 20.0)
    is_covered = drawing.faces.count(other => other.at.distance(face.at) < 50.0) > 1
    dishes: List<Lunch> = if is_covered { Lunch.all.list() } else { [face.lunch] }
    expect dishes.any(dish => has_color(colors, dish.color))
  }

  for end in drawing.pond[..2] {
    expect not colors_round(picture, drawing, end, 20.0).all(color => has_color([color], "#fbf5e6"))
  }

  // The frame is there at the first corner and the last, so the PNG has the whole sheet.
  for (x, y) in [(56, 56), (2743, 2343)] {
    expect has_color([picture.color_at(x, y).list()], "#2b2722")
  }
}

fn saved_posters(battle: Battle) -> (TestFile, TestFile) {
  tab = open_battle(battle)
  tab.click("Make a poster")
  tab.click("Save as SVG")
  tab.click("Save as PNG")
  expect becomes_true(120s, () => tab.downloads().size == 2)
  [svg, png] = tab.downloads() else panic("both were saved")
  (svg, png)
}

data DrawnFace { at: Point, lunch: Lunch }

// The portrait in a saved SVG. It shows the box `view` of the beast's paper in the box `window` of
// the poster. A box is its left, top, width and height.
data Drawing {
  window: List<F64> = [],
  view: List<F64> = [],
  pond: List<Point> = [],
  body: List<Point> = [],
  necks: List<List<Point>> = [],
  faces: List<DrawnFace> = [],
}

fn Drawing.scale(self) -> F64 { min(@window[2] / @view[2], @window[3] / @view[3]) }

fn Drawing.on_poster(self, point: Point) -> Point {
  middle_of(@window).plus(point.minus(middle_of(@view)).times(@scale()))
}

fn Drawing.outlines(self) -> List<Point> {
  // The corners of a box round a face, with its horns, its cherry and its noodle.
  corners = [Point(-30.0, -38.0), Point(30.0, 36.0)]
  @faces.flat_map(face => corners.map(corner => face.at.plus(corner)))
    + @necks.flat_map(outline => outline)
    + @body
    + @pond
}

fn Drawing.printed(self) -> List<Point> { @outlines().map(point => @on_poster(point)) }

fn middle_of(box: [F64]) -> Point { Point(box[0] + box[2] / 2.0, box[1] + box[3] / 2.0) }

fn is_within(point: Point, box: [F64]) -> Bool {
  0.0 <= point.x - box[0] <= box[2] and 0.0 <= point.y - box[1] <= box[3]
}

// The pond's two ends, its near bank and the tip of the tail, as its paths have them.
const pond_extremes = [Point(-225.0, 0.0), Point(228.0, 2.0), Point(0.0, 40.0), Point(203.0, -72.0)]

fn read_drawing(svg: Str) -> Drawing {
  var drawing = Drawing {}
  tags = tags_of(svg)
  for i, tag in tags {
    if i > 0 and tag.starts_with("svg ") {
      drawing.window = ["x", "y", "width", "height"].flat_map(name => numbers_in(tag, name))
      drawing.view = numbers_in(tag, "viewBox")
    } else if tag.starts_with("/defs") {
      drawing.pond = pond_extremes.map(point => transformed(point, tags[i + 2]))
    } else if attribute_of(tag, "class").words().list().has("neck") {
      drawing.necks.push(points_of(tags[i + 1]).map(point => transformed(point, tag)))
    } else if attribute_of(tag, "class") == "body" {
      drawing.body = points_of(tag)
    } else if Lunch.from_name(attribute_of(tag, "data-lunch")) is some(lunch) {
      drawing.faces.push(DrawnFace { at: transformed(Point {}, tag), lunch })
    }
  }

  expect not drawing.body.is_empty() and drawing.necks.all(outline => not outline.is_empty())
  drawing
}

// The text starts inside the inset's own tag, which says where on the poster it is.
fn read_inset(svg: Str) -> Drawing {
  var drawing = read_drawing(svg)
  for axis, shift in numbers_in(svg, "transform") { drawing.window[axis] += shift }
  drawing
}

// Each tag without its "<", and with the text that follows it.
fn tags_of(svg: Str) -> List<Text> {
  svg.split('<').list().filter(tag => not tag.is_empty() and tag[0] != '!').map(tag => Text(tag))
}

fn attribute_of(tag: Str, name: Str) -> Text { (tag.cut_text(" {name}=\"").1 else "").cut('"').0 }

fn numbers_in(tag: Str, name: Str) -> List<F64> {
  var spaced = ""
  for symbol in attribute_of(tag, name).bytes {
    spaced.push(if symbol is '0'..='9' | '.' | '-' { symbol } else { ' ' })
  }

  spaced.words().list().map(word => word.to_float() else panic("it's not a number"))
}

fn points_of(path: Str) -> List<Point> {
  numbers = numbers_in(path, "d")
  List.filled_by(numbers.size / 2, i => Point(numbers[2 * i], numbers[2 * i + 1]))
}

fn transformed(point: Point, tag: Str) -> Point {
  [x, y, degrees, scale] = numbers_in(tag, "transform") else panic("it's not a frame")
  (cos, sin) = (scale * degrees.to_radians().cos(), scale * degrees.to_radians().sin())
  Point(x + cos * point.x - sin * point.y, y + sin * point.x + cos * point.y)
}

// The PNG's pixels in a square round a point of the beast's paper.
fn colors_round(picture: Picture, drawing: Drawing, point: Point, reach: F64) -> List<List<u8>> {
  pixel = drawing.on_poster(point).times(2.0)
  (x, y) = (pixel.x.to_int_clamped(), pixel.y.to_int_clamped())
  side = (2.0 * reach * drawing.scale()).to_int_clamped()
  var colors = List<List<u8>>()
  for row in y - side..=y + side {
    for column in x - side..=x + side { colors.push(picture.color_at(column, row).list()) }
  }

  colors
}

fn has_color(colors: [List<u8>], hex: Str) -> Bool {
  colors.has(codec.from_hex(hex[1..]) else panic("it's not a color"))
}
