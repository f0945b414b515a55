// Reads the poem back from a screen or a printout, for the tests of each part of it.
import extra/tui { Frame, Run }

// The two sides of the rule that divides the margin from the poem.
pub data PageRow { margin: Text, text: Text }

// This is none for a row that isn't part of the page.
fn split_at_rule(row: Str) -> PageRow? {
  (margin, text) = row.cut_text("│")
  PageRow { margin, text: try text }
}

fn split_runs(row: [Run]) -> PageRow? { split_at_rule(row.map(run => run.text).join("")) }

pub fn rule_column(row: [Run]) -> Size {
  tui.display_width(split_runs(row)?.margin else panic("the row has no margin"))
}

pub fn page_of(screen: Str) -> List<PageRow> {
  screen.lines().filter_map(row => split_at_rule(row))
}

// The rows of the page with their styles, down to the last that has anything right of the margin.
pub fn styled_page_of(frame: Frame) -> List<List<Run>> {
  var rows = frame.runs().filter(row => split_runs(row) is not none)
  while rows.last() is some(row) and split_runs(row)?.text.trim() == "" { _ = rows.pop() }
  rows
}

fn find_row(page: [PageRow], text: Str) -> Size {
  page.find_where(row => row.text == " {text}") else panic("{text} isn't shown")
}

// The margin of the row that has this text, with single spaces.
pub fn beside(screen: Str, text: Str) -> Text {
  page = page_of(screen)
  page[find_row(page, text)].margin.words().list().join(" ")
}

// The marks above the row that has this text, with single spaces.
pub fn above(screen: Str, text: Str) -> Text {
  page = page_of(screen)
  page[find_row(page, text) - 1].text.replace(" ", "").chars.map(mark => "{mark}").join(" ")
}

// The margins of the lines of verse, without their spaces. Only those begin with a verdict or a
// count.
pub fn margins(screen: Str) -> List<Text> {
  page_of(screen)
    .map(row => row.margin.replace(" ", ""))
    .filter(margin => margin.char_list().first() is some('✓' | '✗' | '0'..='9'))
}

// Splits a margin such as "✓2/2?B?→A" into "✓2/2?B→A", and whether its letter has a question mark.
pub fn without_doubt(margin: Str) -> (Text, Bool) {
  plain = margin.replace("?→", "→").trim_suffix("?")
  ("{plain}", plain != margin)
}
