// Where the reader stands on a hike, and the forms with which they sign up, change or withdraw.
import calls
import editing { Draft }
import widgets/dialog
import ../../share/changes
import ../../share/hike { Choice }
import ../../share/lineups { Standing }
import ../../share/seating { Travel }
import ../../src/hikes { HikePage }
import ../../src/sign_ups { OwnSignUp }
import ./layout { Field }
import ./swap_requests { SwapRequests }
import ./travel_fields { TravelFields }
import ./words

pub view OwnPlace(hike: HikePage) {
  live standing = hike.lineup.standing(hike.viewer_id)

  <div
    class="card stack own-place"
    class.is-going={hike.lineup.plan.is_going(hike.viewer_id)}
    class.is-waiting={@standing is some(:waiting(_))}
    tabindex="-1"
  >
    if hike.own is some(own) and @standing is some(standing) {
      <SignedUp hike={hike} own={own} standing={standing}/>
    } else {
      <SignUpForm hike={hike}/>
    }
  </div>
}

view SignUpForm(hike: HikePage) {
  live decision = calls.deciding_on(hike.meeting)
  var draft = Draft<Choice>.blank()

  <h2>"Join this hike"</h2>
  <form
    edits={edit @draft}
    key={hike.id}
    on.submit={await Server.sign_ups.add(@decision.seen, form)}
  >
    <ChoiceFields choice={edit @draft}/>
    <p class="forecast" role="status">
      if @draft.travel.value() is some(travel) { {forecast_of_signing_up(hike, travel)} }
    </p>
    <button class="primary">"Sign up"</button>
  </form>
}

view SignedUp(hike: HikePage, own: OwnSignUp, standing: Standing) {
  live decision = calls.deciding_on(own)
  var is_changing = false
  var is_withdrawing = false

  action answer(is_sure: Bool) {
    skip if running

    @is_withdrawing = false
    if is_sure { await Server.sign_ups.withdraw(@decision.seen) }
  }

  <h2 aria-live="polite">"You're {words.standing(standing)}"</h2>
  <SwapRequests hike={hike}/>
  if @is_changing {
    <ChangeForm hike={hike} own={own} on.close={@is_changing = false}/>
  } else {
    <p>{advice(standing, own.choice.travel)}</p>
    <div class="row">
      <button on.click={@is_changing = true}>"Change"</button>
      <button aria-busy={if answer.running { true }} on.click={@is_withdrawing = true}>
        "Withdraw"
      </button>
    </div>
  }
  if @is_withdrawing { <WithdrawDialog hike={hike} on.answer={answer(value)}/> }
}

// The words of a `dialog.confirm` wouldn't follow the list while it's open.
view WithdrawDialog(hike: HikePage, on.answer: Bool) {
  live after = changes.plan_without(hike.queue, hike.details.limit, hike.viewer_id)
  live forecast = words.would_move(hike.lineup, @after)
  live question = "Withdraw from {hike.details.title}?"

  <dialog.AlertDialog
    aria-label={@question}
    aria-describedby="withdrawal"
    on.close={on.answer(false)}
  >
    <form on.submit={on.answer(true)}>
      <h2>{@question}</h2>
      <p id="withdrawal" role="status">
        "If you sign up again, you'll join the back of the line. {@forecast}"
      </p>
      <footer>
        <button type="button" autofocus on.click={on.answer(false)}>"Stay on the list"</button>
        <button class="primary danger">"Yes, withdraw"</button>
      </footer>
    </form>
  </dialog.AlertDialog>
}

view ChangeForm(hike: HikePage, own: OwnSignUp, on.close) {
  var draft = Draft.of(own.choice)

  <form
    edits={edit @draft}
    key={own.turn}
    on.submit={
      await Server.sign_ups.change(hike.id, own.turn, form)
      on.close()
    }
  >
    <ChoiceFields choice={edit @draft}/>
    <p class="forecast" role="status">
      if @draft.travel.value() is some(travel) { {forecast_of_changing(hike, own, travel)} }
    </p>
    <footer>
      <button class="primary">"Save"</button>
      <button type="button" on.click={on.close()}>"Leave as it is"</button>
    </footer>
  </form>
}

view ChoiceFields(edit choice: Draft<Choice>) {
  <TravelFields travel={edit @choice.travel}/>
  <Field label="Note for the group (optional)" value={edit @choice.note}/>
}

fn advice(standing: Standing, travel: Travel) -> Text {
  match (standing, travel) {
    (:waiting(_), :driver(_)) => "You'll move ahead if your car is needed, and we'll email you."
    (:waiting(_), :rider) => "We'll email you as soon as there's room and a seat for you."
    (_, :driver(seats)) => "You've offered {seats.with_noun("spare seat", "spare seats")}."
    (_, :rider) => "You keep this car for as long as you're going and it can carry you."
  }
}

fn forecast_of_signing_up(hike: HikePage, travel: Travel) -> Text {
  standing =
    changes.if_signed_up(hike.queue, hike.details.limit, hike.lineup.rides, travel) else return ""
  var forecast = "You'd be {words.standing(standing)}."
  if travel is :driver(seats) {
    brought = changes.brought_along(hike.lineup.plan, hike.details.limit, seats)
    if not brought.is_empty() { forecast.add(" You'd bring {words.names(brought)} along.") }
  }

  forecast
}

fn forecast_of_changing(hike: HikePage, own: OwnSignUp, travel: Travel) -> Text {
  after = changes.plan_with_travel(hike.queue, hike.details.limit, hike.viewer_id, travel)
  moves = changes.moves(hike.lineup.plan, after)
  pushed_out = moves.pushed_out_by(hike.viewer_id, own.turn, hike.lineup.plan, hike.details.limit)
  if not pushed_out.is_empty() {
    return "Your car isn't needed, so you can't take a place from {words.names(pushed_out)}."
  }

  words.would_move(hike.lineup, after, own_id: hike.viewer_id)
}
