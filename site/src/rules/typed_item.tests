test "a line's form that's saved untouched gives the same item" (drawn: Item) {
  item = Item { ..drawn, name: "Task chair" }
  expect as_typed(item).item(:dollar) == item
}
