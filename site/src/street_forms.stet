// The forms that add a street and change one.
import editing { Draft }
import locale
import router
import ../../src/streets { ListedStreet }
import ./layout { Field, FormButtons, Modal }

pub view NewStreet(on.close) {
  <Modal title="A new street" on.close={on.close()}>
    <form
      on.submit={
        // allow(unchecked-edit): The form only suggests this device's time zone.
        id = await Server.streets.add(form)
        router.push("/streets/{id}/doors")
      }
    >
      <Field label="Name" name="name" required autofocus/>
      <div class="fields">
        <Field label="Length in metres" name="length" inputmode="numeric" required/>
        <Field label="Time zone" name="zone" value={locale.zone_name() else "UTC"} required/>
      </div>
      <FormButtons submit="Add" on.close={on.close()}/>
    </form>
  </Modal>
}

pub view EditStreet(listed: ListedStreet, on.close) {
  var draft = Draft.of(listed.details)

  <Modal title={listed.details.name} on.close={on.close()}>
    <form
      edits={edit @draft}
      key={listed.id}
      on.submit={
        await Server.streets.update(listed.id, form)
        on.close()
      }
    >
      <Field label="Name" value={edit @draft.name} required/>
      <div class="fields">
        <Field label="Length in metres" value={edit @draft.length} inputmode="numeric" required/>
        <Field label="Time zone" value={edit @draft.zone} required/>
      </div>
      <label>
        <input type="checkbox" checked={edit @draft.is_finished}/>
        "Put it away with the finished streets"
      </label>
      <FormButtons submit="Save" on.close={on.close()}/>
    </form>
  </Modal>
}
