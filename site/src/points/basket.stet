// A slider for the weight of each voyage.
import ../desk
import ../parts/show
import ../rules/rating { Weight, Weighted, max_weight }
import ../rules/units { Id }

// `on.point` is given the voyage whose slider is under the pointer.
pub view Basket(on.point: Id?) {
  live total_weight = desk.basket.sum(item => item.weight)

  <ul aria-label="Weights">
    for i, item in desk.basket key item.route.voyage.id {
      <WeightSlider
        item={item}
        colour={show.voyage_colour(i)}
        total_weight={@total_weight}
        on.point={on.point(value)}
      />
    }
  </ul>
}

view WeightSlider(item: Weighted, colour: Int, total_weight: Int, on.point: Id?) {
  live id = item.route.voyage.id

  fn slide(weight: Weight) {
    voyage = @id
    desk.drag(:weight(voyage), pool => pool.set_weight(voyage, weight))
  }

  <li class="voyage-{colour}" on.pointerenter={on.point(@id)} on.pointerleave={on.point(none)}>
    <span class="name" data-tip="{item.route.from.name} → {item.route.to.name}">
      <span class="swatch square"></span>
      {item.route.voyage.name}
    </span>
    <span class="share">{show.percent(item.weight, total_weight)}</span>
    <input
      type="range"
      aria-label="Weight of {item.route.voyage.name}"
      min="0"
      max={max_weight}
      value={item.weight}
      on.input={slide(value)}
      on.change={desk.end_drag()}
    />
  </li>
}
