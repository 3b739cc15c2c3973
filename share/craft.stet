pub table Craft | label: Str {
  kayak         | "Kayak"
  paddleboard   | "Paddleboard"
  rowboat       | "Rowboat"
}
