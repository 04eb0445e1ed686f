// Where a room stands, as the board shows it.

pub table Status | title: Str {
  to_prepare     | "To prepare"
  preparing      | "Being prepared"
  waiting        | "To inspect"
  correcting     | "Sent back"
  ready          | "Ready"
  occupied       | "Occupied"
  out_of_service | "Out of service"
}

pub fn floor_name(floor: Int) -> Text {
  if floor == 0 { "Ground floor" } else { "Floor {floor}" }
}
