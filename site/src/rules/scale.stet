// The slider's scale, whose notches are round amounts.
import ./line { highest_total, lowest_total }
import ./quote { Aim, Quote }

const max_notches = 400

pub data Scale { low: Int, notch: Int, notches: Int } where notch >= 1 and notches >= 1

// It runs from a little under the floors to the list total. It takes no account of the locks or of
// their number, so it holds still while those change.
pub fn scale_for(quote: Quote) -> Scale {
  high = quote.deal().list
  floors = quote.lines.sum(line => line.floor_amount())
  start = max(0, floors - (high - floors) / 5)
  notch = notch_for(high - start)
  low = start / notch * notch
  Scale { low, notch, notches: max(1, (high - low).ceil_div(notch)) }
}

fn notch_for(span: Int) -> Int {
  var power = 1
  while power * 5 * max_notches < span { power *= 10 }
  if power * max_notches >= span { power } else { power * 5 }
}

fn Scale.span(self) -> Int { @notch * @notches }

pub fn Scale.covers(self, amount: Int) -> Bool { @low <= amount <= @low + @span() }

// How far along an amount is, in percent. One that's off the scale is put at its end.
pub fn Scale.percent_at(self, amount: Int) -> F64 {
  F64((amount - @low).clamp(0, @span())) * 100.0 / F64(@span())
}

fn Scale.nearest_notch(self, amount: Int) -> Int {
  ((amount - @low + @notch / 2) / @notch).clamp(0, @notches)
}

// The handle shows what she aimed for. If it followed the total, which can be a step lower, an
// arrow key might never get it past that step.
pub fn Scale.handle_position(self, quote: Quote) -> Int {
  amount = match (quote.aim, quote.target) {
    (:total(wanted), _) | (:their_number, some(wanted)) => within_reach(quote, wanted)
    else => Int(quote.deal().total)
  }

  @nearest_notch(amount)
}

// The handle snaps to their number, which needn't be a round one.
pub fn Scale.aim_at(self, position: Int, quote: Quote) -> Aim {
  if quote.target is some(target) and @covers(target) and @nearest_notch(target) == position {
    return :their_number
  }

  if position == @notches {
    :ceilings
  } else {
    :total(within_reach(quote, @low + position * @notch))
  }
}

fn within_reach(quote: Quote, amount: Int) -> Int {
  amount.clamp(lowest_total(quote.lines), highest_total(quote.lines))
}
