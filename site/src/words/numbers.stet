// A gain or a loss, as the sales and the notebook give it.
pub fn with_sign(copies: Int) -> Text {
  if copies < 0 { "−{-copies}" } else { "+{copies}" }
}

expect with_sign(4) == "+4" and with_sign(0) == "+0" and with_sign(-25) == "−25"
