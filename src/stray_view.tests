import server/scenarios
import ./helpers/charts { chart_of }
import ./helpers/command { run_on }
import ./helpers/fixtures { hourly }
import ./helpers/samples { choir_alone }

test "a stray is named at its crest" {
  picture = chart_of(hourly([[1, 10], [2, 11], [3, 12], [4, 13], [18, 19]]))
  expect picture.contains("x='1020' y='48'>f4<")
}

test "a stray's name is left off if another is in the way, and is still ranked" with scenarios {
  wind = """
    time,ECMWF_ENS_01,ECMWF_ENS_02,ECMWF_ENS_03,ECMWF_ENS_14,ECMWF_ENS_15
    2027-07-17 10:00,5,5,5,5,5
    2027-07-17 13:00,5,5,5,5,5
    2027-07-17 14:00,5,5,5,20,5
    2027-07-17 15:00,5,5,5,5,20
    2027-07-17 16:00,5,5,5,5,5
    2027-07-17 19:00,5,5,5,5,5
    2027-07-17 22:00,5,5,5,5,5

    """
  page = run_on(wind, choir_alone, "--unit 'kilometres per hour'").page()
  expect page.only_panel().words_in("strays") == ["…WF_ENS_14"]
  ranking = page.only_panel().words_in("entry").map(words => words.last_bytes(5)).join(" ")
  expect ranking.ends_with("4 92% stray NS_14 5 92% stray NS_15")
}
