// Amounts of leave, as people write them.

pub data Amount { minutes: Size }

pub Amount is Shown {
  fn text(self) -> Text { "{@minutes / 60}h{(@minutes % 60).zero_pad(2)}m" }
}
