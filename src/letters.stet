// The wording of a recheck's mail.
import ./access { Viewer }
import ./state { Finding, News, Recheck, State }

pub data Letter { subject: Text, text: Text }

// A letter has the sections that aren't empty, in this order, and its subject counts the first.
table Section   | news: News   | heading: Str                   | subject: Str {
  over          | :flagged     | ""                             | "over the accredited claim"
  without_point | :unsupported | "Without a certified point:\n" | "without a certified point"
  back_within   | :cleared     | "Back within their claim:\n"   | "back within the accredited claim"
}

// `id` is that of a finished recheck which has news.
pub fn write(state: State, viewer: Viewer, id: Str) -> Letter {
  lab = viewer.lab()
  recheck = viewer.recheck(state, id) else panic("rechecks are never removed")
  sections = Section.all.filter(section => state.count_news(lab, id, section.news) > 0)

  var text = summary(recheck)
  for section in sections {
    text.add("\n{section.heading}")
    for row in state.findings_with(lab, id, section.news) {
      (_, _, line) = row.key()
      text.add(entry(line, viewer.open(row.value()), recheck))
    }
  }

  text.add("\nThe full recheck: GET /labs/{lab}/rechecks/{id}/lines.csv\n")

  first = sections.first() else panic("only a recheck with news is mailed")
  count = state.count_news(lab, id, first.news)
  name = state.labs.get(lab)?.name else panic("labs are never removed")
  Letter { subject: "{name}: {count.with_noun("line", "lines")} {first.subject}", text }
}

fn summary(recheck: Recheck) -> Text {
  finished_at = recheck.finished_at else panic("only a finished recheck is mailed")
  "Standard {recheck.standard} has a new certificate, {recheck.certificate}.\n"
    + "Lines recomputed: {recheck.recomputed}\n"
    + "Lines over their claim: {recheck.flagged}\n"
    + "Finished at: {finished_at}\n"
}

fn entry(line: Str, finding: Finding, recheck: Recheck) -> Text {
  Finding { quantity, range, unit, accredited, previous, changed_standards, .. } = finding
  var text = "- {line}: {quantity}, {range}\n"
  if finding.outcome is some(outcome) {
    verdict = if outcome.is_flagged { "exceeds" } else { "is within" }
    was_flagged = previous?.is_flagged == true
    remark = if outcome.is_flagged and was_flagged { " (already flagged)" } else { "" }
    text.add("  {outcome.expanded_text()} {unit} {verdict} {accredited}{remark}\n")
  } else {
    text.add("  Missing: {finding.missing_points.join(" ")}\n")
  }

  if changed_standards.any(changed => changed != recheck.standard) {
    text.add("  New certificates: {changed_standards.join(" ")}\n")
  }

  if finding.certificate != recheck.certificate {
    text.add("  Certificate used: {finding.certificate}\n")
  }

  text
}
