// Weights of dry matter. They're kept to a thousandth of a pound, since whatever is rounded off one
// small bale is lost on each of thousands.

// It may be negative, as what a herd lacks is once it has more than enough.
pub type Balance = Decimal(3)

// The most herds, of the most head, eat under half of this limit in a year.
pub type Pounds = Balance where 0 <= it <= 1_000_000_000_000

// How many bales it takes to make up `wanted`.
pub fn bales_for(wanted: Pounds, per_bale: Pounds) -> Int {
  require per_bale > 0
  claim wanted <= per_bale * result < wanted + per_bale

  wanted.units.ceil_div(per_bale.units)
}
