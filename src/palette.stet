// Amber is left out, since it marks overbuying. Each color is dark enough to carry white text.
const colors: List<Text> = [
  "#1769b5", "#c8372d", "#12855f", "#7d46b8", "#3c4650", "#c2378d", "#6f7a12", "#7a5230",
]

// Past the list, hues step by the golden angle, which keeps neighbors apart.
pub fn supplier_color(supplier: Size) -> Text {
  colors.get(supplier) else "hsl({(F64(supplier) * 137.508 % 360.0).to_fixed(1)}, 60%, 38%)"
}

expect Set.of(List.filled_by(200, supplier => supplier_color(supplier))).size == 200
