// Which screen is showing.

pub table Screen | label: Str {
  board          | "Board"
  round          | "Round"
  needs          | "Carts needed"
  losses         | "Losses"
  stock          | "Stock"
  journal        | "Journal"
}

pub var current = Screen.board

pub fn show(screen: Screen) { @current = screen }
