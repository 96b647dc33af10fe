fn like(headings: [Str], day: Int = 6) -> Text {
  date = Date.of(2027, 1, day) else panic("not a day of January")
  usual_format(headings.filter_map(heading => find(heading))).write(date)
}

test "a date is written like the one in the heading" {
  expect like(["[1.2.3] - 2024-03-15"]) == "2027-01-06"
  expect like(["1.2.3 (2024/3/15)"]) == "2027/1/6"
  expect like(["1.2.3, 05.03.2024"]) == "06.01.2027"
  expect like(["1.2.3 03/15/2024"]) == "01/06/2027"
  expect like(["1.2.3 March 15, 2024"]) == "January 6, 2027"
  expect like(["1.2.3 — 05 Mar 2024"]) == "06 Jan 2027"
  expect like(["March 1st, 2024: 1.2.3"], 22) == "January 22nd, 2027"
  expect like(["March 1st, 2024: 1.2.3"], 11) == "January 11th, 2027"
}

test "an older heading settles what the newest leaves open" {
  expect like(["01/02/2024", "25/12/2023"]) == "06/01/2027"
  expect like(["May 1, 2024", "Apr 1, 2024"]) == "Jan 6, 2027"
  expect like(["01/02/2024"]) == "2027-01-06"
  expect like(["1.2.3"]) == "2027-01-06"
}

test "a version isn't a date" {
  expect find(each("1.2.3", "1.2.3 May 2024", "2024.1.0")) is none
}

test "what's written is found again" (date: Date) {
  sample = find(each("2024-03-15", "15.3.2024", "March 15th, 2024", "15 Mar 2024"))
    else panic("the samples are dates")
  written = sample.format.write(date)
  expect find("({written})") is some(found) and (found.start, found.end) == (1, written.size + 1)
}
