// The bill, which itemizes the last step of the recurrence with the player's own numbers.
import ./counting { last_step }
import ./figures { grouped, percent, threshold_text }
import ./record { DrawRule, Mix }
import ./threshold { Threshold }
import ./trial { Trial }
import ./wording { streak_words }
import ./wrappable { Wrappable }

pub view Bill(trial: Trial, threshold: Threshold) {
  live streak = trial.own_streak()
  live chance = trial.chance()
  live verdict = trial.verdict(threshold)

  <section class="bill" aria-label="The bill">
    <h3>"The bill"</h3>
    <dl>
      <Item name="Toast, butter up" amount="{trial.odds.mix.wins}"/>
      if trial.odds.mix.draws > 0 {
        <Item name="Toast, on edge" amount="{trial.odds.mix.draws}"/>
      }
      <Item name="Toast, butter down" amount="{trial.odds.mix.losses}"/>
      <Item name="Worst streak" amount="{@streak}"/>
    </dl>
    if @chance.total.to_int() != 1 and @streak > 0 {
      <Recurrence mix={trial.odds.mix} rule={trial.odds.rule} streak={@streak}/>
    }
    <dl>
      <Item name="All possible orders" amount={grouped(@chance.total)}/>
      <Item name="Luckier than yours" amount="−{grouped(@chance.total.sub(@chance.count))}"/>
      <Item class="sum" name="As bad, or worse" amount={grouped(@chance.count)}/>
    </dl>
    <dl>
      <Item class="sum" name="Your odds" amount={percent(@chance, threshold)}/>
      <Item name="Threshold" amount={threshold_text(threshold)}/>
    </dl>
    <p class="stamp" class.unusual={@verdict == :unusual} class.cant-tell={@verdict == :cant_tell}>
      {@verdict.label}
    </p>
  </section>
}

view Recurrence(mix: Mix, rule: DrawRule, streak: Int) {
  live step = last_step(mix, rule, streak)
  live words = streak_words(rule)

  <div class="recurrence">
    <h4>"Orders with no {@words.name} of {streak} before their last slice:"</h4>
    <dl>
      <Item name="Those that end in a win" amount={grouped(@step.then_win)}/>
      if mix.draws > 0 {
        <Item name="Plus those that end in a draw" amount="+{grouped(@step.then_draw)}"/>
      }
      <Item name="Plus those that end in a loss" amount="+{grouped(@step.then_loss)}"/>
      <Item
        name="Minus those where that {@words.last_result} makes a streak of {streak}, as they're no luckier"
        amount="−{grouped(@step.spoiled)}"
      />
      <Item class="sum" name="Luckier than yours" amount={grouped(@step.sum())}/>
    </dl>
  </div>
}

view Item(name: Str, amount: Str, ...div) {
  <div ...><dt>{name}</dt> " " <dd><Wrappable figure={amount}/></dd></div>
}
