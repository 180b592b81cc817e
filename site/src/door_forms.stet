// The forms that add doors and correct one.
import editing { Draft }
import ../../share/street { Side }
import ../../src/doors { ListedDoor }
import ./layout { Field, FormButtons, Modal }

pub view AddDoors(street_id: Text, on.close) {
  <Modal title="New doors" on.close={on.close()}>
    <form
      on.submit={
        await Server.doors.add(street_id, form)
        on.close()
      }
    >
      <label>
        "One door on each line"
        <textarea
          name="lines"
          placeholder={"1, 15\n2, 20\nThe Forge, 85, odd"}
          required
          autofocus
        ></textarea>
        <small>
          "Give its number, and then how many metres its driveway is from the low-numbered end. For a house with a name, add odd or even. You can paste from a spreadsheet."
        </small>
      </label>
      <FormButtons submit="Add" on.close={on.close()}/>
    </form>
  </Modal>
}

pub view CorrectDoor(door: ListedDoor, on.close) {
  var draft = Draft.of(door.details)

  <Modal title="Correct door {door.details.number}" on.close={on.close()}>
    <form
      edits={edit @draft}
      key={door.id}
      on.submit={
        await Server.doors.correct(door.id, form)
        on.close()
      }
    >
      <Field label="Number or name" value={edit @draft.number} required/>
      <div class="fields">
        <label>
          "Side"
          <select value={edit @draft.spot.side}>
            for side in Side.all { <option value={side.name}>{side.title}</option> }
          </select>
        </label>
        <Field label="Metres along" value={edit @draft.spot.metres} inputmode="numeric" required/>
      </div>
      <FormButtons submit="Save" on.close={on.close()}/>
    </form>
  </Modal>
}
