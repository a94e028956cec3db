// A reward, and its saved forms.
import bytes { Bytes }
import json { Json }

// Something that followed from a draw, such as a click or a sale. A receipt may earn several, which
// add up. If it can earn only one, the receipt's id will do for both ids.
pub data Reward is Json, Bytes {
  id: Text,
  receipt_id: Text,
  value: F64,
  // The id of the action that earned it, which its receipt has to show.
  action: Text? = none,
}

pub proof fn a_reward_reads_back(reward: Reward) {
  claim identical(bytes.try_decode<Reward>(bytes.encode(reward)), some(reward))
  claim if reward.value.is_finite() {
    identical(json.try_decode<Reward>(json.encode(reward)), some(reward))
  }
}
