// Reads expected diagnostics from comments in a sample text, pairs them with what a checker really
// reported, and can rewrite the comments to match.

pub module

import ./src/diagnostic
import ./src/marker
import ./src/sample as samples

pub type Severity = diagnostic.Severity
pub type Columns = diagnostic.Columns
pub type Diagnostic = diagnostic.Diagnostic
pub type Expectation = diagnostic.Expectation

pub type Style = marker.Style
pub type Mistake = marker.Mistake
pub type BadMarker = marker.BadMarker

// Returns what the sample's markers expect, in the order in which they're written.
pub fn expectations(sample: Str, style: Style = Style {}) -> List<Expectation> fails BadMarker {
  samples.parse(sample, style).expectations()
}
