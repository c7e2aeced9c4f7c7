// Rounds a weight to the decimal places that were asked for.
import ./decimals { round_to }
import ./instance { Options }
import ./weight { Weight }

pub fn rounded_weight(weight: Weight, options: Options) -> Weight {
  places = options.weight_places else return weight
  :factor(exact) = weight else return weight
  :factor(round_to(exact, places, :floor) else return :unknown)
}
