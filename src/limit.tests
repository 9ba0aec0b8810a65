import server/scenarios
import ./helpers/command { run_on }
import ./helpers/fixtures { hourly, show }

// The wind rises from 0 to 20 in the first hour, and falls back in the second.
fn gust_exceeds(start: Minute, end: Minute, limit: Speed) -> Bool {
  ensemble = hourly([[0, 20, 0]])
  exceeds(ensemble.times, ensemble.forecasts[0], show(start, end), limit)
}

test "reaching the limit isn't exceeding it" {
  expect not gust_exceeds(0, 120, 20)
  expect gust_exceeds(0, 120, 19.999)
}

test "15.0001 is over a limit of 15, even for a performance that's partly forecast" with scenarios {
  wind = """
    time,m1,m2,m3
    2027-07-17T10:00,5,5,5
    2027-07-17T11:00,15,15.0001,5
    2027-07-17T12:00,5,5,5

    """
  shows = """
    End,Stage,Name,Start
    2027-07-17 11:00,Main,Choir,2027-07-17 10:30
    2027-07-18 10:00,Field,Market,2027-07-17 10:00
    """
  page = run_on(wind, shows).page()
  expect page.row_words() == ["Market", "at least 1 of 3: only partly forecast", "Choir", "1 of 3"]
  expect page.risks.words_in("when").has("Sat 17 Jul, 10:00 to Sun 18 Jul, 10:00")
}

test "a performance between two readings goes by the line between them" {
  expect not gust_exceeds(10, 30, 10) and not gust_exceeds(90, 110, 10)
  expect gust_exceeds(10, 31, 10) and gust_exceeds(89, 110, 10)
}

test "the part of a performance that's covered still counts" {
  expect gust_exceeds(-500, 60, 19) and gust_exceeds(60, 500, 19)
  expect not gust_exceeds(121, 500, 0)
}
