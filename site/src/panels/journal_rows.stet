// The journal's entries in words, for a table or a spreadsheet.
import csv
import fields
import ../rules/books { CartNumber }
import ../rules/hospital { Hospital }
import ../rules/journal { Event, Move }
import ../rules/ledger { Difference }
import ../rules/linen { Counts }
import ../rules/places { Place }

pub data JournalRow { number: Int, at: Moment, what: Text, sheets: Int?, towels: Int?, note: Text }
pub JournalRow is fields.Fields

// The newest row comes first.
pub fn rows_of(hospital: Hospital) -> List<JournalRow> {
  var rows = List<JournalRow>()
  for number, entry in reverse hospital.journal.entries {
    (what, pieces) = describe(hospital, entry.event)
    note = note_on(entry.event)
    rows.push(JournalRow {
      number,
      at: entry.at,
      what,
      sheets: pieces?.sheets,
      towels: pieces?.towels,
      note,
    })
  }

  rows
}

fn describe(hospital: Hospital, event: Event) -> (Text, Counts?) {
  match event {
    :moved(move) => (route(hospital, move), move.counted)
    :ward_counted(ward, clean) => ("Clean linen counted on {hospital.name_of(:ward(ward))}", clean)
    :shelf_counted(counted, _) => ("Shelf counted", counted)
    :put_into_service(pieces) => ("Put into service", pieces)
    :wrote_off(pieces) => ("Written off as worn out", pieces)
    :cart_added(cart) => ("Cart {cart} added", none)
    :cart_unloaded(cart, load) => ("Cart {cart} unloaded", load)
    :cart_retired(cart, load) => ("Cart {cart} unloaded and retired", load)
    :sent_for_repair(cart, from) => (to_repair(hospital, cart, from), none)
    :repaired(cart, to) => ("Cart {cart} repaired and returned to {hospital.name_of(to)}", none)
  }
}

fn route(hospital: Hospital, move: Move) -> Text {
  if move.to is :repair(_) { return to_repair(hospital, move.cart, move.from) }
  "Cart {move.cart}: {hospital.name_of(move.from)} → {hospital.name_of(move.to)}"
}

fn to_repair(hospital: Hospital, cart: CartNumber, from: Place) -> Text {
  "Cart {cart} sent for repair from {hospital.name_of(from)}"
}

fn note_on(event: Event) -> Text {
  match event {
    :moved(move) => remarks(move.difference, move.unused)
    :shelf_counted(_, difference) => remarks(difference, Counts {})
    else => ""
  }
}

fn remarks(difference: Difference, unused: Counts) -> Text {
  parts = [
    (difference.lost, "missing"),
    (difference.found, "found"),
    (difference.unknown, "put into service"),
    (unused, "unused"),
  ]
  parts
    .filter(((pieces, _)) => not pieces.is_empty())
    .map(((pieces, fate)) => "{pieces.in_words()} {fate}")
    .join("; ")
}

pub fn as_csv(rows: [JournalRow]) -> Text {
  var writer = csv.Writer.for_people(',')
  writer.write_row(["When (UTC)", "What", "Sheets", "Towels", "Note"])
  for row in rows {
    writer.write_row(["{row.at}", row.what, cell(row.sheets), cell(row.towels), row.note])
  }

  // Excel needs this mark to read the file as UTF-8.
  "\u{feff}{writer.take_text()}"
}

fn cell(pieces: Int?) -> Text {
  if pieces is some(number) { "{number}" } else { "" }
}
