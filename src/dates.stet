// Dates of publication, which are often known only to the month or the year, or not at all.
import time { Date }

// A name was published on some day from `earliest` to `latest`, and nobody knows which.
pub type Published {
  pub readonly earliest: Date,
  pub readonly latest: Date,
  pub readonly written: Text,
} where earliest <= latest
  claim @written == "unknown" or (1757 <= @earliest.year and @latest.year <= 2099)

// A year outside these is a slip. The oldest names are Clerck's spiders, from 1757.
pub const first_year = 1757
pub const last_year = 2099

const unknown = "unknown"

// Reads 1758, 1758-03, 1758-03-21, a range of those such as 1830..1835-06, or "unknown".
pub fn parse(text: Str) -> Published? {
  written = text.lower_ascii()
  (from, to) = if written == unknown { ("0000", "9999") } else { range_ends(text) }
  (earliest, _) = try first_and_last_day(from)
  (_, latest) = try first_and_last_day(to)
  if latest < earliest { return none }
  if written != unknown and (earliest.year < first_year or latest.year > last_year) { return none }
  Published { earliest, latest, written }
}

fn range_ends(text: Str) -> (Str, Str) {
  (from, to) = text.cut_text("..")
  (from, to else from)
}

fn first_and_last_day(period: Str) -> (Date, Date)? {
  if Date.parse(period) is some(day) { return (day, day) }
  if time.YearMonth.parse(period) is some(month) { return (month.first_day(), month.last_day()) }
  (try Date.parse("{period}-01-01"), try Date.parse("{period}-12-31"))
}

pub spec fn Published.allows(self, day: Date) -> Bool { @earliest <= day and day <= @latest }

pub fn Published.is_surely_before(self, other: Published) -> Bool {
  // The answer is yes only if it would be on whichever days the two really appeared.
  claim if result {
    every mine: Date, theirs: Date {
      if @allows(mine) and other.allows(theirs) { mine < theirs }
    }
  }

  // It's no only if these two days, which the dates allow, would make it wrong.
  claim result or (@allows(@latest) and other.allows(other.earliest) and other.earliest <= @latest)

  @latest < other.earliest
}

pub fn Published.overlaps(self, other: Published) -> Bool {
  @earliest <= other.latest and other.earliest <= @latest
}

pub fn Published.has_same_days(self, other: Published) -> Bool {
  @earliest == other.earliest and @latest == other.latest
}

// The year as it's cited after an author.
pub fn Published.year(self) -> Text {
  if @written == unknown { return "date unknown" }
  first = @earliest.year.zero_pad(4)
  if @earliest.year == @latest.year { first } else { "{first}-{@latest.year.zero_pad(4)}" }
}
