// The units that the owner works in. They're only labels, since the sums are the same in any of
// them.
pub table Currency | sign: Str {
  dollars          | "$"
  pounds           | "£"
  euros            | "€"
}

pub type WeightUnit = lb | kg

pub data Units { currency: Currency = :dollars, weight: WeightUnit = :lb }
