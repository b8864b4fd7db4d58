// Writes the figures and the names that go into tables and messages.
import ./layout
import ./lots { WeightedArea }
import ./quotas { Fraction }

pub fn area_text(area: WeightedArea) -> Text { area.text().without_trailing_zeros() }

// Writes two decimal places. The figure may be too large for a Decimal, or to multiply by 100.
pub fn fraction_text(fraction: Fraction) -> Text {
  Fraction { numerator, denominator } = fraction
  hundredths = (numerator % denominator * 100).div_round(denominator, :half_up)
    else panic("the denominator is positive")
  "{numerator / denominator + hundredths / 100}.{Int(hundredths % 100).zero_pad(2)}"
}

// Returns the name as a table shows it, so that a line break in it can't split a message. A message
// that doesn't call this has the name as it was typed. NOTES.md says which messages do.
pub fn name_as_shown(name: Text) -> Text { layout.as_shown(name).trim_end() }
