// Shares a tanker pool's earnings among its owners. The arithmetic is in rules/, the pool that's
// open is in desk.stet, and each screen has a folder.
import calls { CallError }
import ./compare/screen as compare_screen
import ./fleet/screen as fleet_screen
import ./frame { Frame }
import ./history/screen as history_screen
import ./history/statement_screen
import ./payouts/screen as payouts_screen
import ./points/screen as points_screen
import ./ports/screen as ports_screen
import ./voyages/screen as voyages_screen

view NotFound(error: CallError) at else in Frame {
  <title>"Not found"</title>
  <div class="empty">
    <h1>{error.message}</h1>
    <a href="/">"Back to the points"</a>
  </div>
}
