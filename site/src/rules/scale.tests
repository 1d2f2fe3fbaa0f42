import ./fixtures { Draft }

test "the handle aims at the amount that it's over, as far as the floors and locks allow" (
  draft: Draft,
) {
  var quote = draft.quote()
  quote.apply(:set_target(none))
  ruler = scale_for(quote)
  (lowest, highest) = (lowest_total(quote.lines), highest_total(quote.lines))
  expect ruler.covers(lowest) and ruler.covers(highest)
  expect ruler.aim_at(0, quote) == :total(lowest)
    and ruler.aim_at(ruler.notches, quote) == :ceilings

  for position in 0..ruler.notches {
    :total(amount) = ruler.aim_at(position, quote) else panic("the handle aims at no amount")

    // How far the amount is drawn to the right of the handle, in percent of the track.
    offset = ruler.percent_at(amount) - F64(position) * 100.0 / F64(ruler.notches)
    expect offset < 0.001 or amount == lowest
    expect offset > -0.001 or amount == highest
  }
}
