// Reads expected diagnostics from comments in a sample text, pairs them with what a checker really
// reported, and can rewrite the comments to match.

pub module
