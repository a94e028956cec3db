// Finds out whether a policy might show a list that the logger never could. Receipts say nothing
// about such a list, so an estimate would quietly count it as earning 0.
import ./policy { Pool }

// Returns the start of a list that the target could draw and the logger couldn't, if there is one.
//
// It's enough to follow one of the target's lists. Every policy sorts its actions into tiers, and
// can draw any action that's left in its top tier. So if the logger can start on the target's next
// tier with any of its actions, they're all in one tier of the logger's, and can follow in any
// order. A new Rule has to keep that property.
pub fn find_gap(take logger: Pool, take target: Pool, slots: Int) -> List<Text>? {
  require slots <= logger.actions.size and slots <= target.actions.size

  var list = List<Text>()
  for _ in 0..slots {
    allowed = Set.of(logger.possible())
    wanted = target.possible()
    if wanted.first_where(id => not allowed.has(id)) is some(id) { return list + [id] }

    next: Text = wanted[0]
    for_logger = logger.find(next) else panic("the logger could draw it")
    for_target = target.find(next) else panic("the target could draw it")
    _ = logger.remove(for_logger)
    list.push(target.remove(for_target))
  }

  none
}
