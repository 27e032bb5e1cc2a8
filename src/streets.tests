expect Street.all.size == street_count
expect Layout.funnel.course(:right) == [:cistern, :fiddlers, :harbour]
expect Street.almond.distance(:indigo) == 4

test "a street's letter is its initial" {
  street = each(Street.all)
  expect street.title.starts_with(street.letter)
  expect Street.all.count(other => other.letter == street.letter) == 1
}

test "a ghaut runs through one street of each row" {
  expect each(Layout.all).course(each(Ghaut.all)).map(street => street.row) == Row.all
}
