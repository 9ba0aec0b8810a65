// What the chart calls a forecast, where there may not be room for its name.
import unicode
import ./room { Room }
import ./wind { Forecast }

// A long name keeps its end, which is where names such as wind_speed_member07 differ. If another
// name ends that way too, the label begins with the forecast's place, as in "#4 …member_01".
// `all_forecasts` has all of the file's forecasts, whichever panels they're in.
pub fn forecast_label(name: Str, all_forecasts: [Forecast], room: Room) -> Text {
  short = room.keep_end(name)
  if short == name { return short }
  ending = short.trim_prefix("…")
  if all_forecasts.count(forecast => forecast.name.ends_with(ending)) == 1 { return short }

  index = all_forecasts.find_where(forecast => forecast.name == name) else panic("it's in the file")
  number = "#{index + 1} "
  width = room.width - room.style.width(number)
  columns = unicode.display_width(unicode.truncate_start(name, room.max_columns)) - number.size

  // A label that's the very name of another forecast is cut shorter.
  for max_columns in reverse 1..=columns {
    label = number + Room { style: room.style, width, max_columns }.keep_end(name)
    if not all_forecasts.any(forecast => forecast.name == label) { return label }
  }

  // This ends with a space, which no name in a file does.
  number
}
