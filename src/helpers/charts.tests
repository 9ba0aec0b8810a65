// Draws charts and reads them back, for the tests that compare them with an outlook's figures.
import ../chart
import ../outlook { Outlook }
import ../performance { Performance }
import ../wind { Ensemble, Minute, Speed }
import ./fixtures { any_festival }
import ./picture { Page, Section, Shape, is_near, read_page }

pub fn page_of(outlook: Outlook, is_brief: Bool = false) -> Page {
  read_page(chart.draw(outlook, "m/s", is_brief))
}

pub fn chart_of(ensemble: Ensemble, performances: [Performance] = []) -> Text {
  chart.draw(Outlook(ensemble, performances, 15), "m/s")
}

pub fn drawn_panels(outlook: Outlook) -> List<Section> {
  panels = page_of(outlook).panels
  expect panels.size == outlook.panels.size
  panels
}

pub fn drawn_rows(outlook: Outlook) -> List<List<Shape>> {
  rows = page_of(outlook).rows()
  expect rows.map(row => row[0].words) == outlook.risks.map(risk => risk.performance.name)
  rows
}

// Returns the readings on each side of each hole in that festival.
pub fn expected_holes(seed: Int) -> List<(Minute, Minute)> {
  festival = any_festival(seed)
  times = festival.ensemble.times
  List
    .filled_by(times.size - 1, step => (times[step], times[step + 1]))
    .filter(((before, after)) => after - before > festival.max_step)
}

// A curve's minutes and speeds.
pub type Curve = List<(F64, F64)>

pub fn curve(times: [Minute], speeds: [Speed]) -> Curve {
  List.filled_by(times.size, step => (F64(times[step]), F64(speeds[step])))
}

// The panel has just these shapes of that kind, when they're read by its own axes.
pub fn expect_curves(panel: Section, tag: Str, class: Str, curves: List<Curve>) {
  (minutes, speeds) = panel.scales()
  shapes = panel.shapes_of(tag, class)
  expect shapes.map(shape => shape.points().size) == curves.map(points => points.size)
  for index, shape in shapes {
    for at, (x, y) in shape.points() {
      (minute, speed) = curves[index][at]
      expect is_near(x, minutes.place(minute)) and is_near(y, speeds.place(speed))
    }
  }
}

// Returns a speed as a caption should give it, with no zeros after its last digit.
pub fn plainly(speed: Speed) -> Text { "{F64(speed)}" }

// Returns the names that a reader with the file could take a label for.
pub fn readings_of(label: Str, names: [Text]) -> List<Text> {
  if names.has(label) { return [label] }
  (number, some(ending)) = label.cut_text("…") else return []
  names.filter(name => {
    place = names.find(name) else panic("it's one of them")
    name.ends_with(ending) and (number == "" or number == "#{place + 1} ")
  })
}
