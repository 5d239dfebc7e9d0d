# expected

Reads expected diagnostics from comments in a sample text, and compares them with what a checker reported.
