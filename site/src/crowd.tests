// A pool that's larger than most real ones, with long names, for tests of size.
import ./rules/example { example_pool }
import ./rules/pool { Pool }
import ./rules/samples { close }
import ./rules/ships { Particulars, Ship }
import ./rules/units { Tenths }
import ./rules/voyages { Voyage }

// It has 64 ships of 16 owners, 18 voyages and 10 weightings.
pub fn crowded_pool() -> Pool {
  example = example_pool()
  var pool = copy example
  for batch in 1..8 {
    for id, ship in example.ships {
      particulars = Particulars {
        ..ship.particulars,
        speed: ship.particulars.speed - Tenths.units(batch),
      }

      owner = "{ship.owner} International Holdings {batch % 3}"
      pool.put_ship(Ship {
        id: batch * 10 + id,
        name: "{ship.name} of the Seven Seas {batch}",
        owner,
        particulars,
      })
    }
  }

  for batch in 1..3 {
    for id, voyage in example.voyages {
      pool.put_voyage(Voyage {
        ..voyage,
        id: batch * 10 + id,
        name: "{voyage.name} by the long way {batch}",
        distance: voyage.distance + batch * 100,
      })
    }
  }

  for id in 4..=10 {
    pool.set_weight(0, id * 5)
    pool.save_weighting(id, "A proposal for the owners’ meeting, number {id}", pool.weights)
  }

  pool
}

// Closes some periods, and corrects each one a period later. The open one earns as the first did.
pub fn with_history(take pool: Pool, periods: Int) -> Pool {
  earnings = copy pool.earnings
  for _ in 0..periods {
    period = copy pool.period
    close(edit pool)
    pool.correct_earnings(period, earnings + 120_000)
    pool.earnings = earnings
  }

  pool
}
