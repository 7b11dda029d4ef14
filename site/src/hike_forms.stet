// The screens where a leader describes a hike.
import calls
import editing { Draft }
import router
import widgets/dialog
import ../../share/hike { Details, Grade, Reason }
import ../../share/seating
import ../../src/account
import ../../src/hikes { HikePage }
import ../../src/leading { NewHike }
import ./layout { Field, Shell }
import ./travel_fields { TravelFields }
import ./words

view PostHike() at "/post" in Shell {
  live is_leader = await Server.account.is_leader()
  var draft = Draft<NewHike>.blank()

  <title>"Post a hike"</title>
  <h1>"Post a hike"</h1>
  if not @is_leader {
    <p class="empty">"Only a leader can post a hike."</p>
    return
  }
  <form
    class="card hike-form"
    edits={edit @draft}
    key={1}
    on.submit={
      id = await Server.leading.post(form)
      router.replace("/hikes/{id}")
    }
  >
    <HikeFields details={edit @draft.details}/>
    <TravelFields travel={edit @draft.travel}/>
    <footer>
      <button class="primary">"Post hike"</button>
      <button type="button" on.click={router.push("/")}>"Discard"</button>
    </footer>
  </form>
}

view EditHike(id: Text) at "/hikes/{id}/edit" in Shell {
  live hike = await Server.hikes.one(id)

  <title>"Edit {@hike.details.title}"</title>
  <h1>"Edit {@hike.details.title}"</h1>
  if @hike.may_manage {
    <DetailsForm hike={@hike}/>
    <CancelForm hike={@hike}/>
  } else if @hike.status is :open {
    <p class="empty">"Only this hike's leader or an admin can change it."</p>
  } else {
    <p class="empty">"This hike has set off or been canceled, so it can't be changed."</p>
  }
}

view DetailsForm(hike: HikePage) {
  var draft = Draft.of(hike.details)

  <form
    class="card hike-form"
    edits={edit @draft}
    key={hike.id}
    on.submit={
      await Server.leading.update(hike.id, form)
      router.return_to("/hikes/{hike.id}")
    }
  >
    <HikeFields details={edit @draft}/>
    <p class="forecast" role="status">
      if @draft.limit.value() is some(limit) {
        {words.would_move(hike.lineup, seating.plan(hike.queue, limit))}
      }
    </p>
    <footer>
      <button class="primary">"Save"</button>
      <button type="button" on.click={router.push("/hikes/{hike.id}")}>"Discard changes"</button>
    </footer>
  </form>
}

view CancelForm(hike: HikePage) {
  live decision = calls.deciding_on(hike.meeting)

  fn cancel(reason: Reason) {
    is_sure = await dialog.confirm(
      "Cancel {hike.details.title}?",
      detail: "Everyone who has signed up gets an email. This can't be undone.",
      accept: "Yes, cancel it",
      decline: "Keep the hike",
      is_destructive: true,
    )
    if not is_sure { return }
    await Server.leading.cancel(@decision.seen, reason)
    router.return_to("/hikes/{hike.id}")
  }

  <form class="card hike-form" on.submit={await cancel(form)}>
    <h2>"Call it off"</h2>
    <Field label="Reason, for those who have signed up" name="reason" required/>
    <footer><button class="danger">"Cancel hike"</button></footer>
  </form>
}

view HikeFields(edit details: Draft<Details>) {
  <Field label="Name of the hike" value={edit @details.title} required/>
  <div class="columns">
    <Field label="Cars leave at" type="datetime-local" value={edit @details.starts} required/>
    <Field label="Meeting place" value={edit @details.meeting_place} required/>
  </div>
  <div class="columns">
    <Field label="Group limit, with drivers" type="number" value={edit @details.limit} required/>
    <label>
      "Grade"
      <select value={edit @details.grade}>
        for grade in Grade.all { <option value={grade.name}>{grade.label}</option> }
      </select>
    </label>
    <Field label="Length (optional)" placeholder="14 km, 600 m up" value={edit @details.length}/>
  </div>
  <label>
    "Route and what to bring (optional)"
    <textarea rows="4" value={edit @details.description}></textarea>
  </label>
}
