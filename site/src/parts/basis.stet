import ../desk
import ./show

// Says so when the money isn't shared by points in the usual way.
pub view BasisNotice() {
  match desk.reckoning.basis {
    :points_and_days => {}
    :days_alone => <p class="alert warning" role="status">
      "No ship in service has any points, so the earnings are shared by days in service alone. Give some weight to a voyage that the ships can sail at a profit."
    </p>
    :loss_by_days => <p class="alert" role="status">
      "A loss is shared by days in service alone, so points, weights and the price of fuel change no bill."
    </p>
    :unpaid if desk.is_loss => <p class="alert warning" role="status">
      "A loss is shared by days in service alone, but no ship was in service in this period, so nobody can be billed. The pool bears the loss of {show.cents(-desk.pool.earnings)}."
    </p>
    :unpaid => <p class="alert warning" role="status">
      "No ship was in service in this period, so nobody can be paid. The pool holds on to {show.cents(desk.pool.earnings)}."
    </p>
  }
}

// Warns of the saved weightings, by name, whose gains are shown though they share by days alone.
pub view DaysAloneNotice(names: List<Text>) {
  if names.is_empty() { return }

  listed = names.map(name => "“{name}”").join(" or ")

  <p class="alert warning" role="status">
    "With {listed}, no ship in service has any points. Gains that involve {if names.size == 1 { "it" } else { "them" }} come from sharing by days in service alone."
  </p>
}
