fn is_consistent_with(picks: [Ending], possible: [List<Ending>]) -> Bool {
  Findings {
    picks,
    instructions: [],
    possible: possible.map(set => Endings.of(set)),
  }.is_consistent()
}

test is_consistent_with {
  [:lf, :crlf], [[:lf], [:cr, :crlf]] => true
  [:lf, :crlf], [[:lf], [:cr]]        => false
  [:lf], [[]]                         => false
  [:lf], []                           => false
}
