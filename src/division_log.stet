// What the log says about a division.
import logging
import system { LogField, LogRecord }
import ./division { Division }
import ./registry { SenderKey }

// This is enough for the rates of as many streams as a sender can have.
const max_field_size = 32_000

// Writes one line for the division, and one for each stream that it paused.
pub fn record(key: SenderKey, number: Size, division: Division) {
  // The start of a token is enough to find a sender in the log, and too little to act for it.
  sender = "{key.address}/{key.token.first_bytes(8)}"
  rates = division.running
    .map(allocation => "{allocation.entrant.stream.name}:{allocation.rate}")
    .join(" ")
  fields = [
    LogField.text("sender", sender),
    LogField.number("number", number),
    LogField.number("estimate", division.estimate),
    LogField.number("allocated", division.allocated()),
    LogField.number("paused", division.paused.size),
    LogField.text("rates", rates),
  ]
  Log.record(LogRecord.new("divided", level: :info, fields, max_text_bytes: max_field_size))

  // Any streams that are held paused have the same priority, since none is held below another.
  held_priority = division.paused.first_where(pause => pause.is_held)?.entrant.stream.priority
  for pause in division.paused {
    stream = pause.entrant.stream
    reason: LogLine = if pause.is_held {
      "held paused"
    } else if held_priority is some(priority) and priority > stream.priority {
      "paused below a held stream"
    } else {
      "paused for lack of capacity"
    }

    logging.log(
      :warn,
      reason,
      fields: [("sender", "{sender}"), ("stream", "{stream.name}")],
      numbers: [
        ("number", number),
        ("estimate", division.estimate),
        ("priority", stream.priority),
        ("minimum", stream.minimum),
      ],
    )
  }
}
