import widgets/combobox
import ../desk
import ../rules/meeting { Councillor }
import ./drafts
import ./frame { Frame, as_options }

pub view NamesForm(on.close) {
  var typed: List<Text> = []
  var problem: Text? = none

  fn save() {
    known = desk.seats.map(seat => copy seat.councillor.name)
    names = drafts.read_new_names(@typed, known) catch found {
      @problem = found.text
      return
    }

    desk.revise(it => {
      for name in names { it.add_councillor(Councillor { name }) }
    })

    on.close()
  }

  <Frame title="New councillors" problem={@problem} on.save={save()} on.close={on.close()}>
    <div class="labelled">
      <label for="names">"Names"</label>
      <combobox.MultiSelect
        id="names"
        allows_custom={true}
        options={[]}
        chosen={as_options(@typed)}
        on.change={@typed = value.map(option => copy option.value)}
      />
      <small class="muted">"Put a comma after each, or paste a list."</small>
    </div>
  </Frame>
}
