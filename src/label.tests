import random
import server/scenarios
import ./helpers/charts { drawn_panels, readings_of }
import ./helpers/command { run_on }
import ./helpers/fixtures { any_festival, similar_names }
import ./helpers/samples { choir_in_the_gust }
import ./outlook { Outlook }
import ./wind { Ensemble }

// The room is wide enough that only its columns matter.
fn labels(names: List<Text>, max_columns: Int) -> List<Text> {
  all_forecasts = names.map(name => Forecast { name, speeds: [] })
  names.map(name => forecast_label(name, all_forecasts, Room {
    style: :small,
    width: 1000.0,
    max_columns,
  }))
}

test "a long name keeps its end" {
  expect labels(["wind_speed_member07", "m08"], 9) == ["…member07", "m08"]
}

test "a name that fits isn't numbered, though a longer one that ends with it is" {
  expect labels(["member07", "icon_member07"], 9) == ["member07", "#2 …ber07"]
}

test "a numbered label is never another forecast's name" {
  expect labels(["icon_member07", "ecmwf_member07", "#1 …ber07"], 9)
    == ["#1 …er07", "#2 …ber07", "#1 …ber07"]

  taken: List<Text> = ["#1 …ber07", "#1 …er07", "#1 …r07", "#1 …07", "#1 …7", "#1 …"]
  long: List<Text> = ["icon_member07", "ecmwf_member07"]
  expect Set.of(labels(long + taken, 9)).size == 8
}

test "a label only changes if its ending is shared, and then takes no more room" (seed: u8) {
  var rng = random.new(seed)
  names = similar_names(1 + rng.below(120), edit rng)
  for max_columns in [9, 10, 13, 14] {
    found = labels(names, max_columns)
    expect Set.of(found).size == names.size
    for index, name in names {
      plain = unicode.truncate_start(name, max_columns)
      is_shared =
        plain != name and names.any(other => other != name and other.ends_with(plain["…".size..]))
      expect if is_shared {
        found[index].starts_with("#{index + 1} …")
      } else {
        found[index] == plain
      }

      expect unicode.display_width(found[index]) <= unicode.display_width(plain)
    }
  }
}

test "an ending that's shared once it's cut to its width is numbered, within that width" {
  all_forecasts = ["AWWWW1", "BWWWW1", "CWWWW2"].map(name => Forecast { name, speeds: [] })
  room = Room { style: :small, width: 50.0, max_columns: 9 }
  expect all_forecasts.map(forecast => forecast_label(forecast.name, all_forecasts, room))
    == ["#1 …W1", "#2 …W1", "…WWW2"]
}

test "forecasts whose names end alike get different labels" with scenarios {
  ecmwf = "ecmwf_ensemble_member_01,ecmwf_ensemble_member_02,ecmwf_ensemble_member_03"
  wind = """
    time,{ecmwf},icon_ensemble_member_01,icon_ensemble_member_02
    2027-07-17 12:00,4,5,6,7,8
    2027-07-17 13:00,4,5,6,7,8

    """
  panel = run_on(wind, choir_in_the_gust).page().only_panel()
  expect panel.words_in("entry").filter(words => words.contains("member"))
    == ["…le_member_03", "#2 …member_02", "#4 …member_01", "#1 …member_01", "#5 …member_02"]
  expect panel.caption().central == "…ble_member_03"
}

test "each forecast's label, wherever it's drawn, can only be read as its own" (seed: u8) {
  var rng = random.new(seed)
  ensemble = any_festival(seed).ensemble
  names = similar_names(ensemble.forecasts.size, edit rng)
  forecasts = List.filled_by(names.size, index => {
    Forecast { name: names[index], speeds: ensemble.forecasts[index].speeds }
  })

  outlook = Outlook(Ensemble { times: ensemble.times, forecasts }, [], 15)
  for index, panel in drawn_panels(outlook) {
    ranked = outlook.panels[index].plot.ranking.map(entry => entry.forecast.name)
    expect readings_of(panel.caption().central, names) == [ranked[0]]

    labels = panel.shapes.filter(shape => {
      shape.group == "entry" and shape.tag == "text" and not shape.class.ends_with("end")
    })

    expect labels.map(label => readings_of(label.words, names))
      == ranked.map(name => List.filled(1, name))
    for place, label in labels {
      expect ranked[place] == label.words or ranked[place] == label.tooltip
    }

    // A stray's label is just above or below its own curve.
    for label in panel.shapes {
      if label.group != "strays" or label.tag != "text" { continue }
      name = if label.tooltip == "" { label.words } else { label.tooltip }
      expect readings_of(label.words, names) == [name]
      [line] = panel.shapes_of("polyline", "stray").filter(line => line.tooltip == name)
        else panic("{name} has one curve")
      expect line.points().any(((x, y)) => {
        (label.number("x") - x).abs() < 60.0 and -6.2 < label.number("y") - y < 14.2
      })
    }
  }
}
