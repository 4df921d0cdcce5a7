import ./samples { name }

test "author and year are in parentheses only outside the original genus" {
  expect name("Felis", "catus", "1758").citation() == "Felis catus Smith, 1758"
  expect name("Felis>Panthera", "leo", "1758-01-01").citation() == "Panthera leo (Smith, 1758)"
  expect name("Felis>Lynx", "rufus", "unknown").citation() == "Lynx rufus (Smith, date unknown)"
}

test "names are sorted oldest first, whatever their spelling" {
  in_order: List<Name> = [
    name("Cus", "varius", "unknown"),
    name("Cus", "primus", "1758-01"),
    name("Bus", "niger", "1758"),
    name("Aus", "albus", "1758-03-21"),
  ]

  var names = in_order.reversed()
  sort(edit names)
  expect names == in_order
}
