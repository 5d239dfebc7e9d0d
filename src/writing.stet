// Writes a single marker, so that reading.stet reads it back the same.
import ./diagnostic { Expectation, write_columns }
import ./escaping { avoided_in, quote }
import ./names { is_name }
import ./style { Style }

pub fn write_marker(expectation: Expectation, style: Style, names: [Text] = []) -> Text {
  require names.all(name => is_name(name))
  claim result.starts_with(style.open) and not result.bytes.has('\n')

  // With room for the usual parts, the text is seldom moved as it grows.
  var marker = ""
  marker.reserve(expectation.fragment.size + 48)
  marker.add("{style.open} ")
  if not names.is_empty() { marker.add("[{names.join(",")}] ") }
  marker.add(expectation.severity.name)
  offset = expectation.offset()
  if offset > 0 { marker.add("@+{offset}") } else if offset < 0 { marker.add("@{offset}") }
  if expectation.columns is some(columns) { marker.add(" {write_columns(columns)}") }
  marker.add(" {quote(expectation.fragment, avoided_in(style))}")
  if not style.close.is_empty() { marker.add(" {style.close}") }
  marker
}
