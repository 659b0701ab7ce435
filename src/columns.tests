import ./pictures { document_in }

test "a column's shape comes from the lines of figures" {
  document =
    document_in("Account     Budget    Note\nPay        1,000\nHose          20\nCars         300")
  columns = Columns(document, [50.0, 120.0])
  expect columns.shapes.map(shape => shape?.guide)
    == [Guide { edge: :left, at: 0.0 }, Guide { edge: :right, at: 96.0 }, none]
  expect columns.holds_text(0) and not columns.holds_text(1) and not columns.holds_text(2)
  expect [0.0, 60.0, 500.0].map(position => columns.at(position)) == [0, 1, 2]
}

test "a label may be indented, and a parenthesis may hang out" {
  [some(labels), some(amounts)] = Columns(document_in("Pay        1,000"), [50.0]).shapes else {
    panic("both columns are used")
  }

  expect labels.fits_text(Extent { left: 24.0, right: 48.0 })
  hanging = Extent { left: 72.0, right: 102.0 }
  expect amounts.fits_figure(hanging) and not amounts.fits_exactly(hanging)
}
