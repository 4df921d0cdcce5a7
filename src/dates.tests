fn date(text: Str) -> Published { parse(text) else panic("the test's date is valid") }

fn days(text: Str) -> Text { "{date(text).earliest} {date(text).latest}" }

test "a date covers every day that it could mean" {
  expect days("1758") == "1758-01-01 1758-12-31"
  expect days("1804-02") == "1804-02-01 1804-02-29"
  expect days("1900-02") == "1900-02-01 1900-02-28"
  expect days("1758-03-21") == "1758-03-21 1758-03-21"
  expect days("1830..1835-06") == "1830-01-01 1835-06-30"
  expect days("Unknown") == "0000-01-01 9999-12-31"
}

test "anything else is refused" {
  text = each(
    "",
    "58",
    "17580",
    "+758",
    "1758-13",
    "1758-3",
    "1900-02-29",
    "1835..1830",
    "1830..",
    "..1830",
    "1830-1835",
    "1830..1831..1832",
    "c. 1830",
    "1830..unknown",
  )

  expect parse(text) is none
}

test "a year is taken just if it's from 1757 to 2099, wherever it's written" {
  form = each("Y", "Y-06", "Y-01-01", "Y-12-31", "Y..Y", "Y..2099", "1757..Y", "1757-01..Y-12-31")
  for year in 0..=9999 {
    expect (parse(form.replace("Y", year.zero_pad(4))) is not none) == (1757 <= year <= 2099)
  }
}

test "one date is before another only if they share no day" {
  expect date("1850").is_surely_before(date("1851"))
  expect date("1850-03").is_surely_before(date("1850-04-01"))
  expect not date("1851").is_surely_before(date("1850"))
  expect not date("1850").is_surely_before(date("1850-12-31"))
  expect not date("1850-01-01").is_surely_before(date("1850"))
  expect not date("1850-03-21").is_surely_before(date("1850-03-21"))
  expect not date("1758").is_surely_before(date("unknown"))
  expect not date("unknown").is_surely_before(date("2099"))
}

test "only the year is cited" {
  expect date("1758-03-21").year() == "1758"
  expect date("1830-02..1830-06").year() == "1830"
  expect date("1830..1835-06").year() == "1830-1835"
  expect date("unknown").year() == "date unknown"
}
