// The pool that's open, which is saved in the browser. Other files change it through this one.
import storage
import ./rules/example { example_pool }
import ./rules/statement { settle }

live store = storage.slot("tanker-pool", example_pool())

pub live pool = @store.value
pub live owners = @pool.owners()
pub live basket = @pool.basket(@pool.weights)
pub live statement = settle(@pool, @pool.weights)
