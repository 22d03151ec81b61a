import widgets/combobox
import ./corrections
import ./frame { Frame, as_options, attempt }

pub view NamesForm(on.close) {
  var typed: List<Text> = []
  var problem: Text? = none

  fn save() {
    @problem = attempt(it => corrections.add_councillors(edit it, @typed))
    if @problem is none { on.close() }
  }

  <Frame
    title="New councillors"
    problem={@problem}
    is_changed={not @typed.is_empty()}
    on.save={save()}
    on.close={on.close()}
  >
    <div class="labelled">
      <label for="names">"Names"</label>
      <combobox.MultiSelect
        id="names"
        allows_custom={true}
        options={[]}
        chosen={as_options(@typed)}
        on.change={@typed = value.map(option => copy option.value)}
      />
      <small class="muted">"Put a comma after each, or paste a list."</small>
    </div>
  </Frame>
}
