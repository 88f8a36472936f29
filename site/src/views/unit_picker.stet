import ../state
import ../units { Currency, Units, WeightUnit }

pub view UnitPicker() {
  live now = state.book.units

  <div class="units">
    "Units"
    <select
      aria-label="Currency"
      value={@now.currency}
      on.change={state.set_units(Units { ..@now, currency: value })}
    >
      for currency in Currency.all { <option value={currency.name}>{currency.sign}</option> }
    </select>
    <select
      aria-label="Unit of weight"
      value={@now.weight}
      on.change={state.set_units(Units { ..@now, weight: value })}
    >
      for unit in WeightUnit.all { <option value={unit.name}>{unit.name}</option> }
    </select>
    <small>"Your figures aren’t converted."</small>
  </div>
}
