import ../frame { Frame }
import ./race { Race }

view PointsScreen() at "/" in Frame {
  <title>"Tanker Pool Points"</title>
  <header>
    <hgroup>
      <h1>"What is each ship worth to the pool?"</h1>
      <p>"Every ship sails the same voyages on paper, and her daily profit becomes her points."</p>
    </hgroup>
  </header>
  <section class="panel">
    <h2>"Points"</h2>
    <Race/>
  </section>
}
