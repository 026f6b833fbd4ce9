// Scheduling and tracing both ask, at every dependency, what one action spreads to another. The
// same few pairs of actions come up again and again, so each answer is worked out once.

import ./actions { Actions }

pub type SpreadCache { answers: Map<(Text, Text), List<Text>> }

pub fn SpreadCache.new() -> SpreadCache { SpreadCache { answers: Map() } }

// The strongest that `receiver` covers of all that `source` spreads, as `work_out` first gave them.
// The names are Texts because every lookup copies them into a key, which is slower from a Str.
pub fn SpreadCache.get(
  edit self,
  source: Text,
  receiver: Text,
  work_out: fn() -> List<Text>,
) -> edit List<Text> {
  @answers.get_or_insert_by((source, receiver), work_out)
}

pub spec fn SpreadCache.is_right(self, actions: Actions) -> Bool {
  every pair, needs in @answers { actions.are_strongest_spreads_to(pair.0, pair.1, needs) }
}
