test "the example beside each kind of fit is of that kind" {
  names = ["Bar K", "Bark", "Bąr K", "Bar Kurka", "Barka", "A Bar Kurka", "Stara Barka"]
  expect names.map(name => fit_of(name, "bar k")) == Fit.all
}
