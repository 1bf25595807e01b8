test "business names are compared without case, spaces or punctuation, in any script" {
  same = each("josés tile", " JOSÉ’S—TILE!", "Jose\u{301}s\u{a0}Ti\u{200b}le")
  expect business_key(same) == business_key("José's Tile")
  expect business_key(each("Jose's Tile", "José's Tile 2")) != business_key("José's Tile")
  expect business_key("A+ Plumbing") != business_key("A Plumbing")
  expect business_key("山田・工務店") == business_key("山田工務店")
  expect business_key("山田工務店") != business_key("田中工務店")
}
