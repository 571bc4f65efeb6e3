// Reads a page of the report as an operator would, by its headings.

// The customers on the page, from the top.
pub fn listed_in(page: Str) -> List<Text> { page.lines()[2..].map(line => line.cut(' ').0) }

// A customer's cells under these headings, such as "960 0" for "bytes dropped".
pub fn figures(page: Str, customer: Str, headings: Str) -> Text {
  rows = page.lines()[1..].map(line => line.words().list())
  row = rows[1..].first_where(row => row[0] == customer) else panic("{customer} isn't in {page}")
  headings.words().map(heading => row[rows[0].find(heading) else panic("no {heading}")]).join(" ")
}

// One cell as a number. A time is in microseconds.
pub fn figure(page: Str, customer: Str, heading: Str) -> Int {
  figures(page, customer, heading).replace(".", "").to_int() else panic("{heading} isn't a number")
}
