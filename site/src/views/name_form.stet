import ../rules/constellations { Name, read_name }
import ../rules/words

// Asks for a name. `problem` is the caller's reason for refusing the last one.
pub view NameForm(
  label: Str,
  first: Str,
  edit problem: Text,
  on.name: Name,
  on.cancel,
  children: view(),
  takes_focus: Bool = true,
) {
  var typed: Text = first

  fn submit() {
    if read_name(@typed) is some(name) { on.name(name) } else { @problem = words.name_advice }
  }

  // Safari gives a button no focus, so without a tabindex, pressing Keep would be leaving the form.
  <form
    class="name-form"
    tabindex="-1"
    on.submit={submit()}
    on.keydown.escape={
      // Otherwise the same press would close a question that canceling asks.
      event.prevent_default()
      event.stop_propagation()
      on.cancel()
    }
  >
    <input
      aria-label={label}
      placeholder={label}
      autocomplete="off"
      autofocus={takes_focus}
      value={edit @typed}
      on.input={@problem = ""}
    />
    if not @problem.is_empty() { <p class="danger" role="alert">{@problem}</p> }
    <div>
      <button class="primary small">"Keep"</button>
      children()
      <button type="button" class="small" on.click={on.cancel()}>"Cancel"</button>
    </div>
  </form>
}
