// The fields in which someone says whether they need a seat or can offer some.
import editing { Draft }
import icons { Icon }
import ../../share/seating { Travel }
import ./layout { Field }

pub view TravelFields(edit travel: Draft<Travel>) {
  <fieldset class="travel">
    <legend>"How will you get there?"</legend>
    <label>
      <input type="radio" name="travel" value="rider" checked={edit @travel}/>
      <Icon name={icons.backpack}/>"I need a seat"
    </label>
    <label>
      <input type="radio" name="travel" value="driver" checked={edit @travel}/>
      <Icon name={icons.car}/>"I can drive"
    </label>
  </fieldset>
  if @travel.driver.is_on() {
    <Field
      label="Spare seats, not counting yours"
      type="number"
      value={edit @travel.driver}
      required
    />
  }
}
