// Reads the figures that the owner types, and writes them back.
import unicode
import ./cost { full_share, max_price, max_rate, max_weight }
import ./display
import ./hotel { Hotel, max_count }
import ./life { max_washes }
import ./order { max_weeks }
import ./sheet { Sheet, max_case_size, top_mark }
import ./units { Currency }

// What may be typed besides a number's digits and its decimal point.
pub type Notation =
  | plain
  | money(Currency)  // It may begin with that currency's sign.
  | percentage       // It may end with a %.
  | thousands        // It's whole, and commas may set off its thousands.

// What a field takes: from `least` to `most` small units, typed with up to `places` decimal places.
pub data Scale { places: Size, least: Int = 1, most: Int, notation: Notation = :plain }

pub fn Scale.read(self, text: Str) -> Int? {
  claim if result is some(units) { @least <= units <= @most }

  typed = unicode.trim(text)
  units = try match @notation {
    :plain => read_decimal(typed, @places)
    :money(currency) =>
      read_decimal(unicode.trim(typed.strip_prefix(currency.sign) else typed), @places)
    :percentage => read_decimal(unicode.trim(typed.strip_suffix("%") else typed), @places)
    :thousands => read_thousands(typed)
  }

  if @least <= units <= @most { units } else { none }
}

// A comma is read as a decimal point, since these figures never reach a thousand.
fn read_decimal(number: Str, places: Size) -> Int? {
  typed = number.replace(",", ".")
  (whole, after_point) = typed.cut('.')
  fraction = after_point else ""
  if fraction.size > places { return none }
  "{whole}{fraction.pad_end(places, fill: '0')}".parse_digits(10)
}

// Commas have to be just where they'd be written, since "10,40" may be a slip or a decimal.
fn read_thousands(number: Str) -> Int? {
  whole = try number.replace(",", "").parse_digits(10)
  if number.has(',') and number != whole.with_commas() { none } else { whole }
}

fn has_foreign_sign(text: Str, currency: Currency) -> Bool {
  for char in text.chars {
    if unicode.category(char) is :currency_symbol and "{char}" != currency.sign { return true }
  }

  false
}

// A third decimal place is only written if it's needed.
pub fn Scale.write(self, units: Int) -> Text {
  if @places == 3 and units % 10 == 0 { return display.decimal(units / 10, 2) }
  display.decimal(units, @places)
}

// Says what to enter in place of text that was refused.
pub fn Scale.advice(self, text: Str) -> Text {
  range = "from {@write(@least)} to {@write(@most)}"
  match @notation {
    :money(currency) if has_foreign_sign(text, currency) =>
      "Your figures aren’t converted, so enter this one in {currency.name}."
    :thousands => "Enter a whole number {range}, written like 1200 or 1,200."
    _ if @places == 0 => "Enter a whole number {range}."
    else => "Enter a number {range}, with up to {@places} decimals."
  }
}

pub fn rate_scale(currency: Currency) -> Scale {
  Scale { places: 3, most: max_rate, notation: :money(currency) }
}

pub const share_scale = Scale { places: 0, least: 0, most: full_share, notation: :percentage }
pub const case_scale = Scale { places: 0, most: max_case_size }
pub const weeks_scale = Scale { places: 0, most: max_weeks }

pub table Figure | label: Str {
  price          | "Price"
  weight         | "Weight"
  washes         | "Washes survived"
  feel           | "Feel"
  ironing        | "Ease of ironing"
}

pub fn Figure.scale(self, currency: Currency) -> Scale {
  match self {
    :price => Scale { places: 2, most: max_price, notation: :money(currency) }
    :weight => Scale { places: 3, most: max_weight }
    :washes => Scale { places: 0, most: max_washes }
    :feel | :ironing => Scale { places: 0, most: top_mark }
  }
}

pub fn Figure.get(self, sheet: Sheet) -> Int? {
  match self {
    :price => sheet.price
    :weight => sheet.weight
    :washes => sheet.washes
    :feel => sheet.feel
    :ironing => sheet.ironing
  }
}

// Whether `after` has what `text` reads as for this figure, and is otherwise the same as `before`.
pub spec fn Figure.was_entered(
  self,
  text: Str,
  currency: Currency,
  before: Sheet,
  after: Sheet,
) -> Bool {
  units = @scale(currency).read(text)
  after.thread == before.thread
    and after.name == before.name
    and after.lot == before.lot
    and after.case_size == before.case_size
    and after.price == (if self is :price { units } else { before.price })
    and after.weight == (if self is :weight { units } else { before.weight })
    and after.washes == (if self is :washes { units } else { before.washes })
    and after.feel == (if self is :feel { units } else { before.feel })
    and after.ironing == (if self is :ironing { units } else { before.ironing })
}

// Text that can't be read leaves the figure missing, so that a sheet never wins on a number that
// its field no longer shows.
pub fn Figure.enter(self, edit sheet: Sheet, text: Str, currency: Currency) {
  claim @was_entered(text, currency, old sheet, sheet)
  claim @get(sheet) == @scale(currency).read(text)

  units = @scale(currency).read(text)
  match self {
    :price => sheet.price = units
    :weight => sheet.weight = units
    :washes => sheet.washes = units
    :feel => sheet.feel = units
    :ironing => sheet.ironing = units
  }
}

pub fn missing_figures(sheet: Sheet) -> List<Figure> {
  claim result.is_empty() == not sheet.has_gap()

  Figure.all.filter(figure => figure.get(sheet) is none)
}

const sent_scale = Scale { places: 0, most: max_count, notation: :thousands }

pub table Count | label: Str       | scale: Scale {
  sent          | "Sheets sent"    | sent_scale
  missing       | "Sheets missing" | Scale { ..sent_scale, least: 0 }
}

pub fn Count.get(self, hotel: Hotel) -> Int? {
  match self {
    :sent => hotel.sent
    :missing => hotel.missing
  }
}
