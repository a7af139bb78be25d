import ../rules/units { Usd }
import ./show

// An amount that goes to the next line whole, with its sign.
pub view Money(amount: Usd) { <span>{show.cents(amount)}</span> }
