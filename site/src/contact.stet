// A member's own contact details, and their partner's.
import editing { Draft }
import icons { Icon }
import widgets/toasts
import ../../src/contacts { Contact }
import ./layout { Field }

pub view ContactForm(saved: Contact) {
  var draft = Draft.of(saved)

  <form
    class="card"
    edits={edit @draft}
    key={1}
    data-never-store=""
    on.submit={
      await Server.contacts.save(form)
      toasts.show("Your contact details are saved.", kind: :success)
    }
  >
    <hgroup>
      <h2>"Finding your garden"</h2>
      <p>
        "Only a partner sees this, and only while your trade is under way. If none of its jobs is in your garden or at your bench, they just see your phone number."
      </p>
    </hgroup>
    <Field label="Address" autocomplete="street-address" value={edit @draft.address}/>
    <Field label="Phone" type="tel" autocomplete="tel" value={edit @draft.phone}/>
    <label>
      "Getting in"
      <textarea
        placeholder="Which gate, how wide the path is, where to park"
        value={edit @draft.directions}
      ></textarea>
    </label>
    <footer><button>"Save contact details"</button></footer>
  </form>
}

pub view ContactCard(name: Str, contact: Contact, is_visited: Bool) {
  live lines = [
    ("Address", contact.address),
    ("Phone", contact.phone),
    ("Getting in", contact.directions),
  ]

  <div class="card stack contact">
    if is_visited {
      <h3><Icon name={icons.map_pin}/>"Finding {name}'s garden"</h3>
      if contact.address.is_blank() {
        <p class="muted">"{name} hasn't given an address, so ask them for it."</p>
      }
    } else {
      <h3><Icon name={icons.phone}/>"Reaching {name}"</h3>
      <p class="muted">"{name} comes to you for every job, so their address isn't shown."</p>
    }
    <dl>
      for (label, text) in @lines if not text.is_blank() key label {
        <dt>{label}</dt><dd>{text}</dd>
      }
    </dl>
  </div>
}
