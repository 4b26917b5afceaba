// How a link's time without a check-in is put into words and colors.

pub table Warmth | label: Str          | tone: Literal {
  warm           | "Under a week"      | "success"
  cooling        | "A week or more"    | "warning"
  cold           | "Two weeks or more" | "danger"
}

pub fn warmth(quiet_days: Int) -> Warmth {
  if quiet_days < 7 { :warm } else if quiet_days < 14 { :cooling } else { :cold }
}

pub fn describe(quiet_days: Int) -> Text {
  if quiet_days < 1 { "under a day" } else { quiet_days.with_noun("day", "days") }
}

expect warmth(6) is :warm and warmth(7) is :cooling
expect warmth(13) is :cooling and warmth(14) is :cold
