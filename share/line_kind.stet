// What a payroll line is for.
pub table LineKind | label: Str {
  cancellation     | "Cancellation"
  correction       | "Correction"
  reversal         | "Reversal"
}
