// Chooses among no slots, single posts and batches, for both the report and the summary.
import ./advice { Advice, advise }
import ./batch_advice { BatchAdvice, advise_in_batches }
import ./batches { Sizes }
import ./belief { Beliefs }
import ./tally { Slots }

// What to do with the slots that remain, and what to expect from them.
pub data Outlook {
  slots: Slots,
  advice: Advice,         // in batches, this is their advice by style
  batched: BatchAdvice?,  // none if each result is seen before the next post
}

// With no slots left, there's nothing to advise.
pub fn outlook_for(beliefs: Beliefs, slots: Slots?, sizes: Sizes?) -> Outlook? {
  claim (result is none) == (slots is none)
  claim if result is some(outlook) {
    outlook.slots == slots
      and if sizes is some(given) {
        own = advise_in_batches(beliefs, outlook.slots, given)
        outlook.batched == own and outlook.advice == own.by_style
      } else {
        outlook.batched is none and outlook.advice == advise(beliefs, outlook.slots)
      }
  }

  claim if result is some(outlook) { outlook.can_be_shown(beliefs.size) }

  count = try slots
  if sizes is some(given) {
    batched = advise_in_batches(beliefs, count, given)
    Outlook { slots: count, advice: batched.by_style, batched }
  } else {
    Outlook { slots: count, advice: advise(beliefs, count), batched: none }
  }
}

// Whether each style has a value, and every figure is in the range that rounding needs.
pub spec fn Outlook.can_be_shown(self, style_count: Int) -> Bool {
  @advice.values_if_next.size == style_count
    and (every value in @advice.values_if_next { value.is_within(@slots) })
    and (every value in @advice.sticking { value.is_within(@slots) })
    and @advice.taking_turns.is_within(@slots)
    and @advice.values_if_next[@advice.next].is_at_least(@advice.taking_turns)
    and if @batched is some(batched) {
      (every each in batched.ranking { each.value.is_within(@slots) })
        and batched.cost.numerator.value() >= 0
    }
}
