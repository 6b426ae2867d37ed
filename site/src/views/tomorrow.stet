// What a new day brings, as it's said before the day ends and after.
pub const tomorrow =
  "Tomorrow you get ten new pineapples and keep your chart, but can only earn one star."
