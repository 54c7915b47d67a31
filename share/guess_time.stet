// The times that a host can choose for each guess.
pub table GuessTime | label: Str  | length: Duration? {
  no_clock          | "No clock"  | none
  one_minute        | "1 minute"  | 1m
  two_minutes       | "2 minutes" | 2m
  five_minutes      | "5 minutes" | 5m
  one_hour          | "1 hour"    | 1h
  one_day           | "24 hours"  | 24h
}
