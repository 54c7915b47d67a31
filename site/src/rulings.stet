// The host's rulings on spellings. Everyone sees them, since the host may be guessing too.
import ../../src/moves
import ../../src/round { Spelling, Verdict }
import ../../src/rounds { ShownRound }

pub view Rulings(round: ShownRound, spellings: List<Spelling>, may_rule: Bool) {
  live raised = spellings.filter(it => it.verdict is not none)
  live others = spellings.filter(it => it.verdict is none)

  if not @raised.is_empty() {
    <div class="rulings" class.owed={round.stage is :rulings}>
      <h3>"Near spellings of “{round.word else ""}”"</h3>
      <ul>
        for spelling in @raised {
          <li>
            <span class="spelling">{spelling.text}</span>
            if may_rule {
              <RulingButtons round={round} spelling={spelling}/>
            } else if spelling.verdict is some(verdict) {
              <span class="badge" class.success={verdict is :counts}>{describe(verdict)}</span>
            }
          </li>
        }
      </ul>
    </div>
  }
  if may_rule and not @others.is_empty() {
    <details class="other-spellings">
      <summary>"Should another spelling count?"</summary>
      <div class="row">
        for spelling in @others {
          <button class="small" on.click={await rule(round, spelling, true)}>
            "Count “{spelling.text}”"
          </button>
        }
      </div>
    </details>
  }
}

view RulingButtons(round: ShownRound, spelling: Spelling) {
  <div class="segmented" role="group" aria-label="Ruling on {spelling.text}">
    <button aria-pressed={spelling.verdict == :counts} on.click={await rule(round, spelling, true)}>
      "Counts"
    </button>
    <button
      aria-pressed={spelling.verdict == :misses}
      on.click={await rule(round, spelling, false)}
    >
      "Doesn't count"
    </button>
  </div>
}

fn rule(round: ShownRound, spelling: Spelling, does_count: Bool) {
  await Server.moves.rule_on(round.game_id, round.number, spelling.text, does_count)
}

table describe(verdict: Verdict) -> Str {
  :owed   => "The host is deciding"
  :counts => "The host counted it"
  :misses => "The host didn't count it"
}
