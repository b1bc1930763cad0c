test "your questions come in turn, and a visitor's doesn't use one up" {
  var ledger = Ledger()
  ledger.offer(:question)
  ledger.offer(:question, visitor: :monk)
  ledger.offer(:question)
  expect [0, 1, 2].map(id => wording(ledger, id).label)
    == ["Asking its name", "The monk’s riddle", "Asking of its dish"]
}
