import random
import ./helpers/fixtures { similar_names }

// The room is wide enough that only its columns matter.
fn labels(names: List<Text>, max_columns: Int) -> List<Text> {
  everyone = names.map(name => Forecast { name, speeds: [] })
  names.map(name => forecast_label(name, everyone, Room {
    font: :small,
    width: 1000.0,
    max_columns,
  }))
}

test "a long name keeps its end" {
  expect labels(["wind_speed_member07", "m08"], 9) == ["…member07", "m08"]
}

test "a name that fits isn't numbered, though a longer one that ends with it is" {
  expect labels(["member07", "icon_member07"], 9) == ["member07", "#2 …ber07"]
}

test "a numbered label is never another forecast's name" {
  expect labels(["icon_member07", "ecmwf_member07", "#1 …ber07"], 9)
    == ["#1 …er07", "#2 …ber07", "#1 …ber07"]

  taken: List<Text> = ["#1 …ber07", "#1 …er07", "#1 …r07", "#1 …07", "#1 …7", "#1 …"]
  long: List<Text> = ["icon_member07", "ecmwf_member07"]
  expect Set.of(labels(long + taken, 9)).size == 8
}

test "a label only changes if its ending is shared, and then takes no more room" (seed: u8) {
  var rng = random.new(seed)
  names = similar_names(1 + rng.below(120), edit rng)
  for max_columns in [9, 10, 13, 14] {
    found = labels(names, max_columns)
    expect Set.of(found).size == names.size
    for index, name in names {
      plain = unicode.truncate_start(name, max_columns)
      is_shared =
        plain != name and names.any(other => other != name and other.ends_with(plain["…".size..]))
      expect if is_shared {
        found[index].starts_with("#{index + 1} …")
      } else {
        found[index] == plain
      }

      expect unicode.display_width(found[index]) <= unicode.display_width(plain)
    }
  }
}

test "an ending that's shared once it's cut to its width is numbered, within that width" {
  everyone = ["AWWWW1", "BWWWW1", "CWWWW2"].map(name => Forecast { name, speeds: [] })
  room = Room { font: :small, width: 50.0, max_columns: 9 }
  expect everyone.map(forecast => forecast_label(forecast.name, everyone, room))
    == ["#1 …W1", "#2 …W1", "…WWW2"]
}
