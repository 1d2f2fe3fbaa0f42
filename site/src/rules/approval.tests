test "a discount that's exactly at the limit is allowed, and a cent more isn't" {
  policy = Policy { max_discount: 12.5, min_margin: 0 }
  expect not policy.needs_approval(Deal { list: 800_00, cost: 0, total: 700_00 })
  expect policy.is_discount_too_deep(Deal { list: 800_00, cost: 0, total: 699_99 })
}

test "a margin that's exactly at the limit is allowed, and a cent less isn't" {
  policy = Policy { max_discount: 100, min_margin: 25 }
  expect not policy.needs_approval(Deal { list: 900_00, cost: 600_00, total: 800_00 })
  expect policy.is_margin_too_thin(Deal { list: 900_00, cost: 600_00, total: 799_99 })
}

test "the stricter limit sets the threshold" {
  expect Policy {}.threshold(1_000_00, 100_00) == 900_00
  expect Policy {}.threshold(1_000_00, 700_00) == 933_34
  expect Policy {}.threshold(0, 0) == 0
  expect Policy { min_margin: 99.9 }.threshold(max_total, max_total) > max_total
}
