// Reads a report back by its titles, headings and labels, as a family would.

pub data Printed { text: Text }

// The lines below the report's title: what's unfunded, what the family pays, and any warnings.
pub fn Printed.summary(self) -> List<Text> {
  @text.split_text("\n\n").list()[1].lines().map(line => Text(line))
}

pub fn Printed.unfunded(self) -> Text {
  amount_after("Unfunded if every session went ahead: ", @summary()[0])
}

pub fn Printed.you_pay(self) -> Text {
  amount_after("You pay if you follow this advice: ", @summary()[1])
}

pub fn Printed.warnings(self) -> List<Text> { copy @summary()[2..] }

// The lines below the headings of the table with this title, with one space between words.
pub fn Printed.rows_under(self, title: Str) -> List<Text> {
  found = @table_titled(title) else return []
  found.rows.map(row => row.words().list().join(" "))
}

// The day of each session in the table with this title.
pub fn Printed.days_under(self, title: Str) -> List<Text> {
  found = @table_titled(title) else return []
  column = cells(found.headings).find("Session") else panic("not a table of sessions")
  found.rows.map(row => {
    (_weekday, day) = cells(row)[column].cut(' ')
    Text(day else panic("not a day"))
  })
}

data Table { headings: Text, rows: List<Text> }

// A table that would have no rows isn't printed.
fn Printed.table_titled(self, title: Str) -> Table? {
  lines = (try @text.split_text("\n\n").first_where(each => each.starts_with("{title}\n"))).lines()
  Table { headings: lines[1], rows: lines[2..].map(line => Text(line)) }
}

// Columns are at least two spaces apart.
fn cells(line: Str) -> List<Text> {
  line.split_text("  ").map(cell => Text(cell.trim())).filter(cell => not cell.is_empty())
}

fn amount_after(label: Str, line: Str) -> Text {
  (amount, _remark) = (line.strip_prefix(label) else panic("the line has another label")).cut(' ')
  amount
}

test "a session's day is found whether its deadline has passed, is today or is to come" {
  report = Printed {
    text: """
      Keep
      Last free day            Session         Provider
      Tue 2027-01-05 (passed)  Thu 2027-01-07  Bright Speech
      Wed 2027-01-06 (today)   Fri 2027-01-08  Bright Speech
      Thu 2027-01-07           Sat 2027-01-09  Bright Speech
      """,
  }

  expect report.days_under("Keep") == ["2027-01-07", "2027-01-08", "2027-01-09"]
}
