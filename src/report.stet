// The tables that the commands print.
import unicode
import ./audit { BoxCount, Finding, Reading }
import ./boxes { Verdict }
import ./geometry { Rect }
import ./writer { Shortfall }

// Writes a span as the defect list does.
fn span(low: Int, high: Int) -> Text {
  if low == high { "{low}" } else { "{low}-{high}" }
}

fn spans(rect: Rect) -> List<Text> { [span(rect.left, rect.right), span(rect.bottom, rect.top)] }

fn rectangle_table(findings: [Finding]) -> Text {
  var rows: List<List<Text>> = [
    ["amplifier", "sensor x", "sensor y", "own x", "own y", "good pixels"],
  ]
  for finding in findings {
    for slot in finding.slots {
      rows.push(
        [finding.amplifier.name] + spans(slot.on_sensor) + spans(slot.own) + ["{slot.sacrificed}"]
      )
    }
  }

  unicode.format_table(rows, [:left, :left, :left, :left, :left, :right])
}

fn totals_rows(findings: [Finding]) -> List<List<Text>> {
  claim result.size == findings.size + 2 and every row in result { row.size == 3 }
  claim result[0][2] == "sacrificed"
  claim every index, finding in findings {
    row = result[index + 1]
    row[0] == finding.amplifier.name and row[2] == signed_decimal(finding.tally.sacrificed)
  }

  claim result[findings.size + 1][2]
    == signed_decimal(findings.sum(finding => finding.tally.sacrificed))

  var rows: List<List<Text>> = [["amplifier", "rectangles", "sacrificed"]]
  for finding in findings {
    rows.push([finding.amplifier.name, "{finding.slots.size}", "{finding.tally.sacrificed}"])
  }

  rows.push(["total", "{slot_count(findings)}", "{audit.total(findings).sacrificed}"])
  rows
}

fn totals_table(findings: [Finding]) -> Text {
  unicode.format_table(totals_rows(findings), [:left, :right, :right])
}

fn slot_count(findings: [Finding]) -> Int { findings.sum(finding => finding.slots.size) }

// Says where good pixels were sacrificed, and how many.
fn sacrifices(findings: [Finding]) -> Text {
  claim result.ends_with(unicode.format_table(totals_rows(findings), [:left, :right, :right]))

  "{rectangle_table(findings)}\n{totals_table(findings)}"
}

fn verdict_rows(verdicts: [Verdict], counts: [BoxCount]) -> List<List<Text>> {
  claim result.size == verdicts.size + 1 and every row in result { row.size == 5 }
  claim result[0][3] == "bad" and result[0][4] == "sacrificed"
  claim every index, verdict in verdicts {
    row = result[index + 1]
    row[0] == verdict.box.name
      and row[2] == match verdict.state {
        :kept => "kept"
        :blind => "blind"
        :dropped => "dropped"
      }
      and row[3] == signed_decimal(counts[index].bad)
      and row[4] == signed_decimal(counts[index].sacrificed)
  }

  var rows: List<List<Text>> = [["box", "rank", "state", "bad", "sacrificed"]]
  for index, verdict in verdicts {
    count = counts[index]
    state = verdict.state.name
    rows.push([verdict.box.name, "{verdict.box.rank}", state, "{count.bad}", "{count.sacrificed}"])
  }

  rows
}

// Says what was sacrificed, and then what became of the boxes, if there are any.
pub fn written(reading: Reading, verdicts: [Verdict]) -> Text {
  claim result.starts_with(sacrifices(reading.findings))
  claim if verdicts.is_empty() {
    result == sacrifices(reading.findings)
  } else {
    rows = verdict_rows(verdicts, reading.box_counts)
    result.ends_with(unicode.format_table(rows, [:left, :right, :left, :right, :right]))
  }

  if verdicts.is_empty() { return sacrifices(reading.findings) }
  box_rows = verdict_rows(verdicts, reading.box_counts)
  box_table = unicode.format_table(box_rows, [:left, :right, :left, :right, :right])
  "{sacrifices(reading.findings)}\n{box_table}"
}

// Names each rectangle whose margin was cut short, as the table of rectangles does.
pub fn margin_warnings(shortfalls: [Shortfall]) -> List<Text> {
  shortfalls.map(each => "margin cut short: {each.amplifier} {spans(each.rect).join(" ")}")
}

fn comparison_row(name: Str, writer: Str, findings: [Finding]) -> List<Text> {
  tally = audit.total(findings)
  [
    name,
    writer,
    "{slot_count(findings)}",
    "{tally.missed}",
    "{tally.sacrificed}",
    "{tally.protected_lost}",
  ]
}

fn amplifier_comparison(older: Reading, newer: Reading?) -> Text {
  var rows: List<List<Text>> = [
    ["amplifier", "writer", "rectangles", "missed", "sacrificed", "protected"],
  ]
  for index, finding in older.findings {
    name = finding.amplifier.name
    rows.push(comparison_row(name, "old", [finding]))
    if newer is some(new) {
      rows.push(comparison_row(name, "new", [new.findings[index]]))
    }
  }

  rows.push(comparison_row("total", "old", older.findings))
  if newer is some(new) { rows.push(comparison_row("total", "new", new.findings)) }
  unicode.format_table(rows, [:left, :left, :right, :right, :right, :right])
}

fn box_comparison(older: Reading, newer: Reading?) -> Text {
  var rows: List<List<Text>> = [["box", "writer", "sacrificed"]]
  for index, count in older.box_counts {
    name = count.box.name
    rows.push([name, "old", "{count.sacrificed}"])
    if newer is some(new) {
      rows.push([name, "new", "{new.box_counts[index].sacrificed}"])
    }
  }

  unicode.format_table(rows, [:left, :left, :right])
}

// Sets the two writers' files side by side. The new writer has no reading if it made no file.
pub fn comparison(older: Reading, newer: Reading?) -> Text {
  amplifier_table = amplifier_comparison(older, newer)
  if older.box_counts.is_empty() { return amplifier_table }
  "{amplifier_table}\n{box_comparison(older, newer)}"
}
