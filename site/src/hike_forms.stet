// The screens where a leader describes a hike.
import editing { Draft }
import router
import ../../share/hike { Details, Grade }
import ../../src/account
import ../../src/leading { NewHike }
import ./layout { Field, Shell }
import ./travel_fields { TravelFields }

view PostHike() at "/post" in Shell {
  live is_leader = await Server.account.is_leader()
  var draft = Draft<NewHike>.blank()

  <title>"Post a hike"</title>
  <h1>"Post a hike"</h1>
  if not @is_leader {
    <p class="empty">"Only a leader can post a hike."</p>
    return
  }
  <form
    class="card hike-form"
    edits={edit @draft}
    key={1}
    on.submit={
      id = await Server.leading.post(form)
      router.replace("/hikes/{id}")
    }
  >
    <HikeFields details={edit @draft.details}/>
    <TravelFields travel={edit @draft.travel}/>
    <footer>
      <button class="primary">"Post hike"</button>
      <button type="button" on.click={router.push("/")}>"Discard"</button>
    </footer>
  </form>
}

view HikeFields(edit details: Draft<Details>) {
  <Field label="Name of the hike" value={edit @details.title} required/>
  <div class="columns">
    <Field label="Cars leave at" type="datetime-local" value={edit @details.starts} required/>
    <Field label="Meeting place" value={edit @details.meeting_place} required/>
  </div>
  <div class="columns">
    <Field label="Group limit, with drivers" type="number" value={edit @details.limit} required/>
    <label>
      "Grade"
      <select value={edit @details.grade}>
        for grade in Grade.all { <option value={grade.name}>{grade.label}</option> }
      </select>
    </label>
    <Field label="Length (optional)" placeholder="14 km, 600 m up" value={edit @details.length}/>
  </div>
  <label>
    "Route and what to bring (optional)"
    <textarea rows="4" value={edit @details.description}></textarea>
  </label>
}
