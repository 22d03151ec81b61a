import widgets/combobox
import ./corrections
import ./frame { Frame, as_options, try_to_correct }
import ./outcome { outcome }

pub view NamesForm(on.close) {
  var typed: List<Text> = []
  live saving = outcome(on.close: on.close())

  fn save() {
    @saving.close_unless(try_to_correct(it => corrections.add_councillors(edit it, @typed)))
  }

  <Frame
    title="New councillors"
    problem={@saving.problem}
    is_changed={not @typed.is_empty()}
    on.save={save()}
    on.close={on.close()}
  >
    <div class="labelled">
      <label for="names">"Names"</label>
      <combobox.MultiSelect
        id="names"
        allows_custom={true}
        options={[]}
        chosen={as_options(@typed)}
        on.change={@typed = value.map(option => copy option.value)}
      />
      <small class="muted">"Put a comma after each, or paste a list."</small>
    </div>
  </Frame>
}
