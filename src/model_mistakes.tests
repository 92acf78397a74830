// The slow model's list of a file's mistakes. It shares no code with the program.
import ./model_reader { Labels, Removal, Token }
import ./model_report { Plate, gone_on, plates_of }

// The kind is the words that begin the message.
pub data Mistake { line: Int, column: Int, kind: Text }

fn mistake(token: Token, kind: Str) -> Mistake {
  Mistake { line: token.line, column: token.column, kind }
}

pub fn find(labels: Labels) -> List<Mistake> {
  var mistakes = labels.malformed.map(token => mistake(token, "malformed label"))

  // A name belongs to the first label that makes it.
  var originals = List<model_reader.Transfer>()
  for label in labels.transfers {
    if originals.any(first => first.made.text == label.made.text) {
      mistakes.push(mistake(label.made, "duplicate name"))
    } else {
      originals.push(label)
    }
  }

  plates = plates_of(originals)
  mistakes += labels.transfers.filter_map(label => {
    parent = try label.parent
    is_too_late = gone_on(labels.removals, parent.text) is some(day) and label.date > day
    in_mention(plates, parent, label.date, "missing parent")
      else if is_too_late { mistake(parent, "impossible date") } else { none }
  })

  mistakes += labels.findings.filter_map(label => {
    in_mention(plates, label.dish, label.date, "missing dish")
  })

  for index, label in labels.removals {
    mistakes += in_removal(plates, label, labels.removals[..index])
  }

  // A cycle is reported on the first of its lines.
  for plate in plates {
    above = ancestors(plates, plate)
    if above.has(plate) and above.all(other => plate.label.made.line <= other.label.made.line) {
      mistakes.push(mistake(plate.label.made, "circular ancestry"))
    }
  }

  mistakes.sorted_by(each => (each.line, each.column))
}

fn in_mention(plates: [Plate], name: Token, date: Str, if_missing: Str) -> Mistake? {
  named = plates.first_where(plate => plate.name == name.text) else return mistake(name, if_missing)
  if named.label.date > date { mistake(name, "impossible date") } else { none }
}

fn in_removal(plates: [Plate], label: Removal, earlier: [Removal]) -> List<Mistake> {
  named = plates.filter(plate => label.dishes.has(plate.name))
  var kinds = List<Text>()
  if named.size < label.dishes.size { kinds.push("missing dish") }
  if named.any(plate => label.date < plate.label.date) { kinds.push("impossible date") }
  if named.any(plate => gone_on(earlier, plate.name) is not none) { kinds.push("already gone") }
  kinds.map(kind => mistake(label.word, kind))
}

// This goes far enough to pass round any cycle.
fn ancestors(plates: [Plate], start: Plate) -> List<Plate> {
  var found = List<Plate>(), next = start.parent_name()
  while found.size < plates.size
      and plates.first_where(plate => plate.name == next) is some(parent) {
    found.push(parent)
    next = parent.parent_name()
  }

  found
}
