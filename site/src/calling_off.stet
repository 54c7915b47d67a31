// The question before a round is called off, whether by the host or by "Move on".
import widgets/dialog
import ../../src/rounds { ShownRound }

// `reason` comes first, for a press that didn't say that it calls the round off.
pub fn confirm_call_off(round: ShownRound, reason: Text? = none) -> Bool {
  cost = "Nobody scores, and the puzzle is spent."
  await dialog.confirm(
    "Call off round {round.number}?",
    detail: if reason is some(why) { "{why} {cost}" } else { cost },
    accept: "Call it off",
    is_destructive: true,
  )
}
