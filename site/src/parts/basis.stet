import ../desk
import ./show

// Warns when the money can't be shared by points in the usual way.
pub view BasisNotice() {
  match desk.statement.basis {
    :points_and_days => {}
    :days_alone => <p class="alert warning" role="status">
      "No ship in service has any points, so the earnings are shared by days in service alone. Give some weight to a voyage that the ships can sail at a profit."
    </p>
    :unpaid => <p class="alert warning" role="status">
      "No ship was in service in this period, so nobody can be paid. The pool holds on to {show.cents(desk.pool.earnings)}."
    </p>
  }
}

// Warns of the saved weightings, by name, whose gains are shown though they share by days alone.
pub view DaysAloneNotice(names: List<Text>) {
  if names.is_empty() { return }

  listed = names.map(name => "“{name}”").join(" or ")

  <p class="alert warning" role="status">
    "With {listed}, no ship in service has any points. Gains that involve {if names.size == 1 { "it" } else { "them" }} come from sharing by days in service alone."
  </p>
}
