// Such as "Mia, Theo and Pip".
pub fn list_text(names: [Text]) -> Text {
  if names.size < 2 { return names.join("") }
  "{names[..names.size - 1].join(", ")} and {names[names.size - 1]}"
}

expect list_text(["Mia"]) == "Mia"
expect list_text(["Mia", "Theo", "Pip"]) == "Mia, Theo and Pip"
