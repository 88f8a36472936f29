// The sheets and hotels that the page opens with. They're invented, and are chosen so that the lead
// passes from the sturdiest to the cheapest as losses rise.
import ./cost { Tariff }
import ./hotel { Hotel }
import ./hotels { Hotels }
import ./ranking { Comparison, Priorities }
import ./sheet { Sheet }

pub const loss = 5

pub const comparison = Comparison {
  sheets: [
    Sheet {
      thread: :indigo,
      name: "Heritage Twill",
      price: 1350,
      weight: 1750,
      washes: 300,
      feel: 9,
      ironing: 8,
      case_size: 24,
    },
    Sheet {
      thread: :madder,
      name: "Harbor Percale",
      price: 920,
      weight: 1550,
      washes: 110,
      feel: 7,
      ironing: 8,
      case_size: 36,
    },
    Sheet {
      thread: :moss,
      name: "Everyday Muslin",
      price: 590,
      weight: 1350,
      washes: 50,
      feel: 5,
      ironing: 5,
      case_size: 60,
    },
    Sheet {
      thread: :ochre,
      name: "Regent Sateen",
      price: 1900,
      weight: 1600,
      feel: 10,
      ironing: 4,
    },
  ],
  tariff: Tariff { washing: 90, drying: 60 },
  priorities: Priorities { cost: 5, feel: 3, ironing: 2 },
}

pub fn hotel_counts() -> Hotels {
  var listed = Hotels()
  _ = listed.insert(Hotel { name: "The Grand", sent: 62_400, missing: 125 })
  _ = listed.insert(Hotel { name: "Quayside Inn", sent: 31_200, missing: 156 })
  _ = listed.insert(Hotel { name: "Airport Lodge", sent: 10_400, missing: 239 })
  listed
}
