test "the order of the spilled keys doesn't grow as they come and go" {
  var spill = Spill<u32>.new()
  for round in u64(1)..1000 {
    _ = spill.replace(round << 20, 1)
    if round % 3 == 0 { expect spill.keys_in(Span { first: 0, last: 1 << 19 }) == [] }
    _ = spill.replace(round << 20, 0)
    expect (spill.order?.size() else 0) <= 4
  }
}

test "narrow searches of spilled keys only make an order if they're frequent" {
  var spill = Spill<u32>.new()
  period = each(u64(1), 10)
  for round in u64(1)..1000 {
    key = round << 20
    _ = spill.replace(key, 1)
    if round % period == 0 {
      expect spill.keys_in(Span { first: key, last: key + 255 }) == [key]
    }
  }

  expect (spill.order is not none) == (period == 1)
}
