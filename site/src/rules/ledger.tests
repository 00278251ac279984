test "a saved ledger that breaks a rule isn't loaded" {
  expect json.try_decode<Ledger>(`{"identities":{"a":{"entry":"1"}}}`) is not none
  expect json.try_decode<Ledger>(`{"identities":{"a":{"entry":"1"},"b":{"entry":"1"}}}`) is none
  expect json.try_decode<Ledger>(`{"identities":{"a":{"temporary":1}}}`) is none
}
