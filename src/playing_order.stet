// Lays out one part in playing order.
import unicode
import ./places
import ./timeline { Timeline }

pub fn text(part: Timeline) -> Text {
  var rows: List<List<Text>> = [[part.name, "Meter", "Beats", "Remarks"]]
  for span in part.span().split_at(part.seams(part.span(), places.is_row_break)) {
    meter = part.bar_at(span.start).meter
    var remarks = places.landmarks_at(part, span.start)
    if places.rest_text(part, span) is some(rest) { remarks.push(rest) }
    rows.push([
      places.span_text(part, span),
      "{meter.top}/{meter.bottom}",
      places.length_text(part, span.size()),
      remarks.join("; "),
    ])
  }

  rows.push([
    "In all",
    "",
    places.length_text(part, part.span().size()),
    part.final_landmarks.join("; "),
  ])
  unicode.format_table(rows, [:left, :left, :right])
}
