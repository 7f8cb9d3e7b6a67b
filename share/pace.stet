// How long a turn may take.

pub table Pace | title: Str  | limit: Str         | turn_time: Duration {
  leisurely    | "Leisurely" | "3 days a turn"    | 72h
  brisk        | "Brisk"     | "2 minutes a turn" | 2m
}
