// The form that finds an invitation by its number.
import ./invitations { Invitation, Kind, last_number, read_number }

pub view Lookup(on.find: Invitation) {
  var kind = Kind.supper
  var typed = ""
  var is_refused = false

  fn submit() {
    if read_number(@typed) is some(number) { return on.find(Invitation { kind: @kind, number }) }
    @is_refused = true
    Window.scroll_into_view("number-refusal")  // On a phone, it's below the field.
  }

  <form class="lookup" on.submit={submit()}>
    <label>
      "Kind"
      <select value={edit @kind}>
        for choice in Kind.all { <option value={choice.name}>{choice.title}</option> }
      </select>
    </label>
    <label>
      "Number"
      <input
        inputmode="numeric"
        autocomplete="off"
        aria-invalid={@is_refused}
        aria-describedby="number-refusal"
        value={edit @typed}
        on.input={@is_refused = false}
      />
    </label>
    <button>"Open"</button>
    <p id="number-refusal" role="alert">
      if @is_refused { "Type a whole number from 1 to {last_number}." }
    </p>
  </form>
}
