import icons { Icon }
import widgets/toasts
import ../desk
import ../rules/units { FuelPrice, max_fuel_price, min_fuel_price }

// The price of fuel, to slide or to type.
pub view FuelPriceControl() {
  live price: Int = desk.pool.fuel_price

  // It's none while the box doesn't hold a whole number.
  var typed: Int? = @price

  task follow_price {
    restart on @price

    @typed = @price
  }

  fn enter() {
    dollars = replace(edit @typed, @price) else return toasts.show(
      "Fuel is in whole dollars from $100 to $2,000 a tonne.",
      kind: :warning,
    )
    valid = FuelPrice.of(dollars)
      else return toasts.show("Fuel can cost from $100 to $2,000 a tonne.", kind: :warning)

    desk.change(pool => pool.fuel_price = valid)
    @typed = @price
  }

  fn slide(dollars: Int) {
    valid = FuelPrice.of(dollars) else return
    desk.drag(:fuel_price, pool => pool.fuel_price = valid)
  }

  <div class="fuel">
    <label for="fuel-price"><Icon name={icons.fuel}/>"Fuel, $ a tonne"</label>
    <input id="fuel-price" inputmode="numeric" value={edit @typed} on.change={enter()}/>
    <input
      type="range"
      aria-label="Slide the fuel price"
      min={min_fuel_price}
      max={max_fuel_price}
      value={@price}
      on.input={slide(value)}
      on.change={desk.end_drag()}
    />
  </div>
}
