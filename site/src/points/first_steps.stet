import icons { Icon }
import ../desk

// What's left to enter before there can be any points.
pub view FirstSteps() {
  <section class="panel steps">
    <h2>"Set up your pool"</h2>
    <ol>
      <Step href="/fleet" is_done={not desk.pool.ships.is_empty()}>"Enter the ships"</Step>
      <Step href="/ports" is_done={not desk.pool.ports.is_empty()}>
        "Enter the ports and their limits"
      </Step>
      <Step href="/voyages" is_done={not desk.basket.is_empty()}>"Enter some typical voyages"</Step>
    </ol>
    <p class="muted">"Then come back here to weight the voyages, and see each ship’s points."</p>
  </section>
}

view Step(href: Href, is_done: Bool, children: view()) {
  <li>
    <a href={href}>children()</a>
    if is_done {
      " " <span class="badge success"><Icon name={icons.check}/>"Done"</span>
    }
  </li>
}
