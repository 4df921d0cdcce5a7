import ./samples { name }

test "author and year are in parentheses only outside the original genus" {
  expect name("Felis", "catus", "1758").citation() == "Felis catus Smith, 1758"
  expect name("Felis>Panthera", "leo", "1758-01-01").citation() == "Panthera leo (Smith, 1758)"
  expect name("Felis>Lynx", "rufus", "unknown").citation() == "Lynx rufus (Smith, date unknown)"
}
