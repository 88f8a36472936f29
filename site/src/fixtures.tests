// Sheets with round figures, whose costs can be worked out in one's head.
import ./cost { Tariff }
import ./ranking { Comparison, Priorities }
import ./sheet { Sheet }

// With no losses a use costs $0.10 + $0.10, and with every sheet lost it costs $20.10.
pub const sturdy = Sheet {
  thread: :indigo,
  name: "Sturdy",
  price: 2000,
  weight: 1000,
  washes: 200,
  feel: 8,
  ironing: 4,
}

// With no losses a use costs $0.30 + $0.10, and with every sheet lost it costs $6.10.
pub const cheap = Sheet {
  thread: :madder,
  name: "Cheap",
  price: 600,
  weight: 1000,
  washes: 20,
  feel: 5,
  ironing: 9,
}

pub const cost_only = Priorities { cost: 1, feel: 0, ironing: 0 }

pub fn compare(take sheets: List<Sheet>, priorities: Priorities = cost_only) -> Comparison {
  Comparison { sheets, tariff: Tariff { washing: 60, drying: 40 }, priorities }
}
