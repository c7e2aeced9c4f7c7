// What every row of one audit is measured with.
import ./graph { Cost }
import ./instance { Instance, Options, Refusal }
import ./searches { Search, search_all }
import ./survey { Survey }

pub type Bench<State: Key + Copy + Owned> {
  pub readonly survey: Frozen<Survey<State>>,
  pub readonly options: Options,

  // The search from each start with no estimate.
  pub readonly blind: List<Search<State>>,
}

pub fn Bench.of(instance: Instance<State>, options: Options) -> Bench<State> fails Refusal<State> {
  survey = Frozen.of(Survey.of(instance, options.max_states))
  blind = search_all(survey, List<Cost>.filled(survey.ways.size, 0), options)
  Bench { survey, options, blind }
}
