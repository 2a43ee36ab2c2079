// Reading the mail about rechecks that the relay has taken.
import server/scenarios { Checkpoint, OutgoingCall, TestClient, checkpoint, wait }
import ./steps { upload }

// `lines` is the whole text, and the fields after it are its parts. `listing` is what comes between
// the summary and the link to the download: the entries, their sections' headings and blank lines.
pub data Mail {
  subject: Text,
  message_id: Text,
  lines: List<Text>,
  opening: Text,
  counts: List<Text>,
  finished: Text,
  listing: List<Text>,
  entries: List<Entry>,
}

// What a mail says of one line. `result` and `remarks` are without their indent.
pub data Entry { heading: Text, result: Text, remarks: List<Text> }

// The entry of a line that was saved with the usual quantity and range.
pub fn entry(id: Str, result: Str, remarks: [Text] = []) -> Entry {
  Entry { heading: "- {id}: DC voltage, 1 V to 10 V", result, remarks }
}

// This fails the scene if any other kind of mail was sent.
pub fn all_mail(since: Checkpoint) -> List<Mail> { since.outgoing_calls("MAIL").map(read_mail) }

// This leaves out password codes.
pub fn mail_to(name: Str, since: Checkpoint) -> List<Mail> {
  since.outgoing_calls("MAIL {name}@example.com")
    .filter(sent => not sent.contains("Code: "))
    .map(read_mail)
}

pub fn mail_about(standard: Str, number: Str, since: Checkpoint) -> List<Mail> {
  opening = "Standard {standard} has a new certificate, {number}."
  all_mail(since).filter(mail => mail.opening == opening)
}

// Uploads a certificate, and returns the one mail that follows.
pub fn mail_after_upload(staff: TestClient, standard: Str, sent: Str) -> Mail {
  since = checkpoint()
  expect upload(staff, standard, sent).status() == 201
  wait(1m)
  [mail] = all_mail(since) else panic("the recheck has one mail")
  mail
}

fn read_mail(sent: OutgoingCall) -> Mail {
  lines = sent.body.lines().map(line => "{line}")
  paragraphs = lines.split_where(line => line == "")
  [opening, recomputed, flagged, finished] =
    paragraphs[0] else panic("a mail begins with a summary")
  expect paragraphs.last() is some([link]) and link.starts_with("The full recheck: ")

  var listing = List<Text>(), entries = List<Entry>()
  for section in paragraphs[1..paragraphs.size - 1] {
    if not listing.is_empty() { listing.push("") }
    listing.extend(section)
    entries += read_section(section)
  }

  Mail {
    subject: sent.header("subject"),
    message_id: sent.header("message-id"),
    lines,
    opening,
    counts: [recomputed, flagged],
    finished,
    listing,
    entries,
  }
}

// A section has at least one entry, after its heading if it has one.
fn read_section(lines: [Text]) -> List<Entry> {
  has_heading = not lines[0].starts_with("- ")
  var rest = if has_heading { lines[1..] } else { lines }, entries = List<Entry>()
  loop {
    heading = rest[0]
    indented = rest[1..].split_where(line => not line.starts_with("  "))[0]
    expect heading.starts_with("- ") and not indented.is_empty()
    details = indented.map(line => "{line.trim_prefix("  ")}")
    entries.push(Entry { heading, result: details[0], remarks: details[1..] })
    rest = rest[1 + details.size..]
    if rest.is_empty() { return entries }
  }
}
